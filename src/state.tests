// These tests break each rule in `State.rules` on purpose. The mutations never do, so nothing else
// would notice if a rule were weakened or removed.
import time
import ../share/billing { Prices }
import ../share/cuts { Cut }
import ../share/seats { Pair, Seat }
import ./ledger { Payment }
import ./side { Details, Line, Order }

const rib = Section {
  name: "Rib",
  pounds: 20,
  cuts: [Cut { id: 1, name: "Steaks" }, Cut { id: 2, name: "Roast" }],
}

const rib_without_steaks = Section { ..rib, cuts: [Cut { id: 2, name: "Roast" }] }

// Returns the rule that `user_id` would break by making this edit. Fay is the farmer.
fn broken_rule(before: State, user_id: Str, make_edit: fn(edit State)) -> Text? {
  role = if user_id == "fay" { Role.farmer } else { Role.customer }
  var after = copy before, tx = saved_state.fake_tx(user_id, Moment.epoch(), role.rank())
  make_edit(edit after)
  saved_state.run_rules(before, after, edit tx)
  tx.broken_rule.map(rule => "{rule.text()}")
}

test "only a farmer can set someone else's name" {
  expect broken_rule(State {}, each("ann", "fay"), db => db.names.put("ann", "Ann")) is none
  expect broken_rule(State {}, "bo", db => db.names.put("ann", "Ann"))
    == "only a farmer can set someone else's name"
}

test "a person's name is one line of plain text" {
  expect broken_rule(State {}, each("ann", "fay"), db => db.names.put("ann", "Ann\nLee"))
    == "a person's name is one line of plain text"
}

test "only a farmer changes the cut list" {
  entry = CutListEntry { position: 0, section: rib }
  expect broken_rule(State {}, "fay", db => db.cut_list.put("rib", entry)) is none
  expect broken_rule(State {}, "ann", db => db.cut_list.put("rib", entry))
    == "only a farmer changes the cut list"
}

test "each name on the cut list means one thing" {
  var before = State {}
  before.cut_list.put("rib", CutListEntry { position: 0, section: rib })
  loin = Section { ..rib, name: "Loin" }
  expect broken_rule(before, "fay", db => add_section(edit db, loin)) is none
  for section in [
    Section { ..rib, name: " RIB" },
    Section { ..rib, name: "R\u{200b}ib" },
    Section { ..loin, cuts: [Cut { id: 1, name: "Roast" }, Cut { id: 2, name: "roast" }] },
  ] {
    expect broken_rule(before, "fay", db => add_section(edit db, section))
      == "each name on the cut list means one thing"
  }
}

test "names that were already alike don't stop other changes to the cut list" {
  var before = State {}
  for id in ["a", "b", "c"] {
    before.cut_list.put(id, CutListEntry { position: 0, section: rib })
  }

  expect broken_rule(before, "fay", db => db.cut_list.remove("a")) is none
  moved = CutListEntry { position: 1, section: rib }
  expect broken_rule(before, "fay", db => db.cut_list.put("a", moved)) is none
}

fn add_section(edit db: State, section: Section) {
  db.cut_list.put("new", CutListEntry { position: 1, section })
}

// ## Sides

const noon = Moment.epoch() + 12h

fn blank_side() -> Side {
  Side {
    details: Details { title: "Steer 1", butcher_date: time.date(noon) },
    customer_ids: Pair { first: "ann", second: "bo" },
    lines: [Line { section_id: "rib", section: rib }],
  }
}

fn agreed_side() -> Side {
  rankings: Pair<List<Text>> = Pair { first: ["Steaks"], second: ["Steaks"] }
  Side { ..blank_side(), lines: [Line { section_id: "rib", section: rib, rankings }] }
}

const steaks_order = Order { section: "Rib", cut: "Steaks", instructions: "", section_id: "rib" }

fn approved_side() -> Side {
  var saved = agreed_side()
  for seat in Seat.all { approve(edit saved, seat) }
  saved
}

fn approve(edit saved: Side, seat: Seat, order: Order = steaks_order) {
  saved.approvals.set(seat, noon)
  saved.last_approved.set(seat, [order])
  saved.last_approved_prices.set(seat, saved.prices)
  saved.decision_counts.set(seat, saved.decision_counts.at(seat) + 1)
}

fn withdraw(edit saved: Side, seat: Seat) {
  saved.approvals.set(seat, none)
  saved.decision_counts.set(seat, saved.decision_counts.at(seat) + 1)
}

fn state_with(saved: Side) -> State {
  var db = State {}
  db.sides.insert("1", Private("1", saved))
  db
}

fn broken_by_opening(opened: Side, user_id: Str) -> Text? {
  broken_rule(State {}, user_id, db => db.sides.insert("1", Private("1", opened)))
}

fn broken_by_edit(saved: Side, user_id: Str, make_edit: fn(edit Side)) -> Text? {
  var edited = copy saved
  make_edit(edit edited)
  broken_rule(state_with(saved), user_id, db => db.sides.put("1", Private("1", edited)))
}

fn rib_line(first: List<Text>, second: List<Text>, section: Section = rib) -> Line {
  Line { section_id: "rib", section, rankings: Pair { first, second } }
}

fn set_line(edit saved: Side, line: Line) {
  saved.lines[0] = line
  saved.revision += 1
}

fn ann_accepts_roast(edit saved: Side) {
  set_line(edit saved, rib_line(["Steaks", "Roast"], ["Steaks"]))
}

test "only a farmer opens, edits, prices, weighs, locks or removes a side" {
  rule = "only a farmer opens, edits, prices, weighs, locks or removes a side"
  expect broken_by_opening(blank_side(), "fay") is none
  expect broken_by_opening(blank_side(), "ann") == rule
  expect broken_by_edit(blank_side(), "ann", it => { it.details.title = "Mine" }) == rule
  expect broken_by_edit(blank_side(), "ann", it => it.lines.clear()) == rule
  for line in [
    Line { section_id: "loin", section: rib },
    Line { section_id: "rib", section: rib_without_steaks },
  ] {
    expect broken_by_edit(blank_side(), "ann", it => set_line(edit it, line)) == rule
  }

  expect broken_by_edit(approved_side(), "ann", it => { it.locked_at = noon }) == rule
  names: Pair<Text> = Pair { first: "Ann", second: "Ann" }
  expect broken_by_edit(blank_side(), "ann", it => { it.locked_names = names }) == rule
  expect broken_rule(state_with(blank_side()), "ann", db => db.sides.remove("1")) == rule
}

test "a side starts blank, and keeps its two customers" {
  expect broken_by_opening(agreed_side(), "fay") == "a new side has no rankings or approvals"
  expect broken_by_edit(blank_side(), "fay", it => { it.customer_ids.second = "cy" })
    == "a side keeps its two customers"
}

test "a side has at least one section" {
  rule = "a side has at least one section"
  expect broken_by_opening(Side { ..blank_side(), lines: [] }, "fay") == rule
  expect broken_by_edit(blank_side(), "fay", it => it.lines.clear()) == rule
}

test "nobody ranks for someone else" {
  expect broken_by_edit(agreed_side(), "ann", ann_accepts_roast) is none
  expect broken_by_edit(agreed_side(), each("bo", "fay"), ann_accepts_roast)
    == "nobody ranks for someone else"
}

test "a farmer can stop offering a cut, but can't drop, reorder or invent a customer's choices" {
  both: List<Text> = ["Steaks", "Roast"]
  ranked = Side { ..blank_side(), lines: [rib_line(both, both)] }
  narrowed = rib_line(["Roast"], ["Roast"], rib_without_steaks)
  expect broken_by_edit(ranked, "fay", it => set_line(edit it, narrowed)) is none

  for line in [
    rib_line(["Roast"], both),
    rib_line(both, ["Roast", "Steaks"]),
    rib_line(["Roast"], [], rib_without_steaks),
    Line { ..rib_line(both, both), section_id: "loin" },
  ] {
    expect broken_by_edit(ranked, "fay", it => set_line(edit it, line))
      == "nobody ranks for someone else"
  }
}

test "any change to a sheet clears both approvals, and takes a new revision" {
  rule = "any change to a sheet clears both approvals"
  expect broken_by_edit(approved_side(), "ann", it => {
    ann_accepts_roast(edit it)
    it.approvals.first = none
  }) == rule

  expect broken_by_edit(agreed_side(), "ann", it => {
    ann_accepts_roast(edit it)
    it.revision = 1
  }) == rule
}

test "a customer approves only for themselves, and only a complete sheet" {
  expect broken_by_edit(agreed_side(), "bo", it => approve(edit it, :second)) is none
  expect broken_by_edit(agreed_side(), each("ann", "fay"), it => { it.approvals.second = noon })
    == "nobody approves for someone else"
  expect broken_by_edit(blank_side(), "ann", it => { it.approvals.first = noon })
    == "only a complete sheet is approved"
}

test "an approval records the orders that it's for" {
  rule = "an approval records the orders that it's for"
  (seat, owner) = each((Seat.first, "ann"), (Seat.second, "bo"))
  expect broken_by_edit(agreed_side(), owner, it => it.approvals.set(seat, noon)) == rule
  for wrong in [
    Order { ..steaks_order, cut: "Roast" },
    Order { ..steaks_order, instructions: "Thin" },
    Order { ..steaks_order, section_id: none },
  ] {
    expect broken_by_edit(agreed_side(), owner, it => approve(edit it, seat, wrong)) == rule
  }
}

test "a saved side is refused if its rankings no longer give the orders that were approved" {
  var outdated = approved_side()
  approve(edit outdated, each(Seat.first, Seat.second), Order { ..steaks_order, cut: "Roast" })
  expect broken_by_edit(outdated, "fay", it => { it.details.title = "Ox" })
    == "an approved sheet has the orders that were approved"
}

test "nobody takes away someone else's approval, except by changing the sheet" {
  rule = "nobody withdraws someone else's approval"
  (seat, owner, partner) = each((Seat.first, "ann", "bo"), (Seat.second, "bo", "ann"))
  expect broken_by_edit(approved_side(), owner, it => withdraw(edit it, seat)) is none
  for other in [partner, "fay", "mal"] {
    expect broken_by_edit(approved_side(), other, it => it.approvals.set(seat, none)) == rule
    expect broken_by_edit(agreed_side(), other, it => it.last_approved.set(seat, [])) == rule
  }

  expect broken_by_edit(approved_side(), "ann", it => {
    ann_accepts_roast(edit it)
    it.approvals = side.no_approvals
  }) is none
}

test "each approval and withdrawal is counted, and nothing else is" {
  rule = "each approval and withdrawal is counted"
  (seat, owner) = each((Seat.first, "ann"), (Seat.second, "bo"))
  expect broken_by_edit(approved_side(), owner, it => it.approvals.set(seat, none)) == rule
  expect broken_by_edit(agreed_side(), owner, it => {
    approve(edit it, seat)
    it.decision_counts.set(seat, 0)
  }) == rule

  for user_id in ["ann", "bo", "fay"] {
    expect broken_by_edit(approved_side(), user_id, it => it.decision_counts.set(seat, each(0, 2)))
      == rule
  }
}

test "only a sheet that both approve is locked" {
  half_approved = Side { ..agreed_side(), approvals: Pair { first: noon, second: none } }
  expect broken_by_edit(approved_side(), "fay", it => { it.locked_at = noon }) is none
  expect broken_by_edit(half_approved, "fay", it => { it.locked_at = noon })
    == "only a sheet that both approve is locked"
}

test "a locked side stays as it is, but for its weight" {
  rule = "a locked side stays as it is, but for its weight"
  locked = Side { ..approved_side(), locked_at: noon }
  expect broken_by_edit(locked, "fay", it => { it.locked_at = none }) == rule
  expect broken_rule(state_with(locked), "fay", db => db.sides.remove("1")) == rule

  priced = Side { ..approved_priced_side(), locked_at: noon }
  expect broken_by_edit(priced, "fay", weigh) is none
  expect broken_by_edit(each(locked, priced), "fay", it => reprice(edit it, high)) == rule
  expect broken_by_edit(priced, "ann", it => withdraw(edit it, :first)) == rule
  expect broken_by_edit(priced, "fay", it => {
    weigh(edit it)
    it.details.title = "Ox"
  }) == rule
}

// ## Prices and weights

const low = Prices { beef: 4.25, cutting: 1.15, fee: 62.50 }
const high = Prices { ..low, beef: 4.50 }

fn priced_side() -> Side { Side { ..agreed_side(), prices: low } }

fn approved_priced_side() -> Side {
  var saved = priced_side()
  for seat in Seat.all { approve(edit saved, seat) }
  saved
}

fn reprice(edit saved: Side, prices: Prices?) {
  saved.prices = prices
  saved.price_revision += 1
  saved.revision += 1
  saved.approvals = side.no_approvals
}

test "only a farmer sets prices, and nobody removes them" {
  before = each(approved_side(), approved_priced_side())
  expect broken_by_edit(before, "fay", it => reprice(edit it, high)) is none
  expect broken_by_edit(before, "ann", it => reprice(edit it, high))
    == "only a farmer opens, edits, prices, weighs, locks or removes a side"
  expect broken_by_edit(priced_side(), "fay", it => reprice(edit it, none))
    == "a side's prices are never removed"
}

test "a change of prices clears both approvals, and takes new revisions" {
  rule = "any change to a sheet clears both approvals"
  expect broken_by_edit(approved_priced_side(), "fay", it => {
    reprice(edit it, high)
    it.approvals.set(each(Seat.first, Seat.second), noon)
  }) == rule

  expect broken_by_edit(priced_side(), "fay", it => {
    reprice(edit it, high)
    it.revision = 1
  }) == rule

  expect broken_by_edit(priced_side(), "fay", it => {
    reprice(edit it, high)
    it.price_revision = 0
  }) == "each change of prices is counted"

  expect broken_by_edit(priced_side(), "ann", it => { it.price_revision = 1 })
    == "each change of prices is counted"
}

test "an approval records the prices that it's for, and nobody else changes that record" {
  (seat, owner) = each((Seat.first, "ann"), (Seat.second, "bo"))
  expect broken_by_edit(priced_side(), owner, it => approve(edit it, seat)) is none
  expect broken_by_edit(priced_side(), owner, it => {
    approve(edit it, seat)
    it.last_approved_prices.set(seat, each(none, some(high)))
  }) == "an approval records the prices that it's for"

  expect broken_by_edit(priced_side(), "fay", it => it.last_approved_prices.set(seat, low))
    == "nobody withdraws someone else's approval"
}

test "a saved side is refused if its prices aren't those that were approved" {
  outdated = Side { ..approved_priced_side(), prices: high }
  expect broken_by_edit(outdated, "fay", it => { it.details.title = "Ox" })
    == "an approved sheet has the prices that were approved"
}

fn weigh(edit saved: Side) {
  saved.weight = 372.5
  saved.weight_revision += 1
}

test "nobody is billed at prices that they didn't approve" {
  rule = "nobody is billed at prices that they didn't approve"
  var weighed = Side { ..priced_side(), weight: 400 }
  approve(edit weighed, each(Seat.first, Seat.second))
  expect broken_by_edit(weighed, "fay", it => { it.locked_at = noon }) == rule

  billed = Side { ..approved_priced_side(), weight: 400, locked_at: noon }
  expect broken_by_edit(billed, "fay", it => reprice(edit it, high)) == rule
}

test "only a farmer weighs a side, only once it's priced, and each change is counted" {
  expect broken_by_edit(approved_priced_side(), "fay", weigh) is none
  expect broken_by_edit(priced_side(), "ann", weigh)
    == "only a farmer opens, edits, prices, weighs, locks or removes a side"
  expect broken_by_edit(agreed_side(), "fay", weigh) == "only a priced side is weighed"
  expect broken_by_opening(Side { ..blank_side(), weight: 400 }, "fay")
    == "only a priced side is weighed"
  expect broken_by_edit(priced_side(), "fay", it => { it.weight = 400 })
    == "each change of weight is counted"
}

test "a weight doesn't clear or outdate an approval" {
  expect broken_by_edit(approved_priced_side(), "fay", it => {
    weigh(edit it)
    it.approvals = side.no_approvals
  }) == "nobody withdraws someone else's approval"

  expect broken_by_edit(priced_side(), "fay", it => {
    weigh(edit it)
    it.revision += 1
  }) == "any change to a sheet clears both approvals"
}

// ## Payments

const deposit = Payment {
  kind: :payment,
  amount: 200,
  note: "",
  farmer_id: "fay",
  at: Moment.epoch(),
}

const refund = Payment { ..deposit, kind: :refund }

fn put_payments(edit db: State, customer_id: Str, payments: List<Payment>) {
  db.ledgers.put(("1", customer_id), Private(customer_id, Ledger { payments }))
}

fn state_with_payments(customer_id: Str, payments: List<Payment>) -> State {
  var db = state_with(priced_side())
  put_payments(edit db, customer_id, payments)
  db
}

// Ann has paid a deposit, and `user_id` changes her payments to these.
fn broken_by_payments(user_id: Str, payments: List<Payment>) -> Text? {
  broken_rule(
    state_with_payments("ann", [deposit]),
    user_id,
    db => put_payments(edit db, "ann", payments),
  )
}

test "only a farmer records a payment, in their own name and at that time" {
  expect broken_by_payments("fay", [deposit, deposit]) is none
  expect broken_by_payments("ann", [deposit, Payment { ..deposit, farmer_id: "ann" }])
    == "only a farmer records a payment"
  forged = each(Payment { ..deposit, farmer_id: "gus" }, Payment { ..deposit, at: noon })
  expect broken_by_payments("fay", [deposit, forged]) == "a payment says who recorded it, and when"
}

test "a payment is never edited, and lasts as long as its side" {
  rule = "a payment is never edited, and lasts as long as its side"
  expect broken_by_payments("fay", []) == rule
  expect broken_by_payments("fay", [Payment { ..deposit, amount: 20 }, deposit]) == rule
  expect broken_rule(
    state_with_payments("ann", [deposit]),
    "fay",
    db => db.ledgers.remove(("1", "ann")),
  ) == rule
}

test "nobody is refunded more than they've paid" {
  expect broken_by_payments("fay", [deposit, refund]) is none
  expect broken_by_payments("fay", [deposit, Payment { ..refund, amount: 200.01 }])
    == "nobody is refunded more than they've paid"
}

test "only a priced side's customers have payments" {
  for (before, customer_id) in [
    (State {}, "ann"),
    (state_with(agreed_side()), "ann"),
    (state_with(priced_side()), "cy"),
  ] {
    expect broken_rule(before, "fay", db => put_payments(edit db, customer_id, [deposit]))
      == "only a priced side's customers have payments"
  }
}

fn remove_with_payments(edit db: State) {
  db.sides.remove("1")
  _ = db.ledgers.remove_range(:under("1"))
}

test "a side is only removed once its money is refunded, and its payments go with it" {
  customer_id = each("ann", "bo")
  expect broken_rule(state_with_payments(customer_id, [deposit]), "fay", remove_with_payments)
    == "a side isn't removed while the farm holds its money"
  refunded = state_with_payments(customer_id, [deposit, refund])
  expect broken_rule(refunded, "fay", remove_with_payments) is none
  expect broken_rule(refunded, "fay", db => db.sides.remove("1"))
    == "a removed side's payments go with it"
}

// ## Conversations

fn message_from(author_id: Str) -> Private<Event> {
  Private("1", Event { author_id, at: noon, happening: :wrote("Hi") })
}

fn state_with_a_message() -> State {
  var db = state_with(blank_side())
  db.events.insert(("1", "a"), message_from("ann"))
  db
}

test "a conversation is never edited, and lasts as long as its side" {
  (before, rule) =
    (state_with_a_message(), "a conversation is never edited, and lasts as long as its side")
  expect broken_rule(before, "fay", db => db.events.remove(("1", "a"))) == rule
  expect broken_rule(before, "bo", db => db.events.put(("1", "a"), message_from("bo"))) == rule
}

test "nobody writes in someone else's name" {
  (before, from_bo) = (state_with_a_message(), message_from("bo"))
  expect broken_rule(before, "bo", db => db.events.put(("1", "b"), from_bo)) is none
  expect broken_rule(before, each("ann", "fay"), db => db.events.put(("1", "b"), from_bo))
    == "nobody writes in someone else's name"
}

test "a removed side's conversation goes with it" {
  expect broken_rule(state_with_a_message(), "fay", db => db.sides.remove("1"))
    == "a removed side's conversation goes with it"
  expect broken_rule(state_with_a_message(), "fay", db => {
    db.sides.remove("1")
    db.events.remove(("1", "a"))
  }) is none
}

test "nobody goes over their share of a conversation" {
  var before = state_with(blank_side())
  for number in 1..500 { before.events.insert(("1", "{number}"), message_from("ann")) }
  expect broken_rule(before, "ann", db => db.events.put(("1", "a"), message_from("ann"))) is none
  before.events.insert(("1", "500"), message_from("ann"))
  expect broken_rule(before, "bo", db => db.events.put(("1", "a"), message_from("bo"))) is none
  expect broken_rule(before, "ann", db => db.events.put(("1", "a"), message_from("ann")))
    == "nobody goes over their share of a conversation"
}
