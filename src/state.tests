// These tests break each rule in `State.rules` on purpose. The mutations never do, so nothing else
// would notice if a rule were weakened or removed.
import ../share/cuts { Cut }

const rib = Section { name: "Rib", pounds: 20, cuts: [Cut { id: 1, name: "Steaks" }] }

// Returns the rule that `user_id` would break by making this edit. Fay is the farmer.
fn broken_rule(before: State, user_id: Str, make_edit: fn(edit State)) -> Text? {
  role = if user_id == "fay" { Role.farmer } else { Role.customer }
  var after = copy before, tx = saved_state.fake_tx(user_id, Moment.epoch(), role.rank())
  make_edit(edit after)
  saved_state.run_rules(before, after, edit tx)
  tx.broken_rule.map(rule => "{rule.text()}")
}

test "only a farmer can set someone else's name" {
  expect broken_rule(State {}, each("ann", "fay"), db => db.names.put("ann", "Ann")) is none
  expect broken_rule(State {}, "bo", db => db.names.put("ann", "Ann"))
    == "only a farmer can set someone else's name"
}

test "only a farmer changes the cut list" {
  entry = CutListEntry { position: 0, section: rib }
  expect broken_rule(State {}, "fay", db => db.cut_list.put("rib", entry)) is none
  expect broken_rule(State {}, "ann", db => db.cut_list.put("rib", entry))
    == "only a farmer changes the cut list"
}
