// How a sheet's cuts and sections differ from those that a customer last approved. One new ranking
// can shift the turns, and so change sections that nobody touched. site/src/change_notice.stet
// makes the notice from these and the prices.
import json { Json }
import ../share/seats { Seat }
import ./side { Line, Order, Side }

// `label` is the section's current name, or else its `label_once_removed`. `was` is none for a
// section that's new, and `now` for one that has no cut or has gone.
pub data Change { label: Text, was: Order?, now: Order? }

// Pages that are already open know the field by its earlier name.
pub Change is Json { label as "section" }

pub data Renaming { was: Text, now: Text }

// Returns none unless the customer has approved an earlier sheet, and not this one.
pub fn cuts_since_approval(saved: Side, seat: Seat) -> List<Change>? {
  claim (result is none)
    == (saved.approvals.at(seat) is not none or saved.last_approved.at(seat) is none)

  claim if result is some(listed) and saved.last_approved.at(seat) is some(approved) {
    every was in approved { reports(listed, was, saved.lines, saved.orders()) }
  }

  // It never reports a cut that's just as it was.
  claim if result is some(listed) {
    every change in listed {
      not (change.was is some(was) and change.now is some(now) and is_cut_alike(was, now))
    }
  }

  between(try saved.cleared_approval(seat), saved.lines, saved.orders())
}

pub fn renamings_since_approval(saved: Side, seat: Seat) -> List<Renaming> {
  approved = saved.cleared_approval(seat) else return []
  approved.filter_map(was => {
    name = (try line_for(was, approved, saved.lines)).section.name
    if name == was.section { none } else { Renaming { was: was.section, now: name } }
  })
}

// `current` has the orders that `lines` give.
fn between(approved: [Order], lines: [Line], current: [Order]) -> List<Change> {
  kept_ids = approved.map(was => line_for(was, approved, lines)?.section_id)
  added = current.filter(now => not kept_ids.has(now.section_id))
  approved.filter_map(was => change_to(was, approved, lines, current))
    + added.map(now => Change { label: now.section, was: none, now })
}

fn change_to(was: Order, approved: [Order], lines: [Line], current: [Order]) -> Change? {
  line = line_for(was, approved, lines)
    else return Change { label: label_once_removed(was.section, lines), was, now: none }
  now = current.first_where(it => it.section_id == line.section_id)
  if now?.cut == was.cut and now?.instructions == was.instructions { return none }
  Change { label: line.section.name, was, now }
}

// Another section may have taken the removed one's name.
fn label_once_removed(name: Str, lines: [Line]) -> Text {
  if lines.any(line => line.section.name == name) { "The earlier {name}" } else { name }
}

// The line that an approved order's section has become. The name decides only if no id does, as for
// a section that was removed and typed in again.
fn line_for(was: Order, approved: [Order], lines: [Line]) -> read Line? {
  if lines.first_where(line => line.section_id == was.section_id) is some(same) { return same }
  lines.first_where(line => {
    line.section.name == was.section and approved.all(it => it.section_id != line.section_id)
  })
}

// ## What the claims mean

// If this order's section is still on the sheet, and is now cut in another way or not at all,
// that's listed under its current name.
spec fn reports(listed: [Change], was: Order, lines: [Line], current: [Order]) -> Bool {
  line = lines.first_where(it => it.section_id == was.section_id) else return true
  now = current.first_where(it => it.section_id == line.section_id)
  (now is some(order) and is_cut_alike(was, order)) or any change in listed {
    change.label == line.section.name and change.was == was and change.now == now
  }
}

spec fn is_cut_alike(was: Order, now: Order) -> Bool {
  was.cut == now.cut and was.instructions == now.instructions
}
