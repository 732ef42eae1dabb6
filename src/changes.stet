// What's different on a sheet since a customer last approved it. One new ranking can shift the
// turns, and so change sections that nobody touched.
import ../share/seats { Seat }
import ./side { Line, Order, Side }

// `section` is what it's called now. `was` is none for a section that's new, and `now` for one that
// has no cut or has gone.
pub data Change { section: Text, was: Order?, now: Order? }

pub data Renaming { was: Text, now: Text }

// Returns none unless the customer has approved an earlier sheet, and not this one.
pub fn since_approval(saved: Side, seat: Seat) -> List<Change>? {
  between(try saved.cleared_approval(seat), saved.lines, saved.orders())
}

pub fn renamed_since_approval(saved: Side, seat: Seat) -> List<Renaming> {
  approved = saved.cleared_approval(seat) else return []
  approved.filter_map(was => {
    name = (try line_for(was, approved, saved.lines)).section.name
    if name == was.section { none } else { Renaming { was: was.section, now: name } }
  })
}

// `current` has the orders that `lines` give.
fn between(approved: [Order], lines: [Line], current: [Order]) -> List<Change> {
  var changes = List<Change>(), added = current.list()
  for was in approved {
    line = line_for(was, approved, lines) else {
      is_name_taken = lines.any(it => it.section.name == was.section)
      section: Text = if is_name_taken { "The earlier {was.section}" } else { was.section }
      changes.push(Change { section, was, now: none })
      continue
    }

    added.retain(it => it.section_id != line.section_id)
    now = current.first_where(it => it.section_id == line.section_id)
    if now?.cut != was.cut or now?.instructions != was.instructions {
      changes.push(Change { section: line.section.name, was, now })
    }
  }

  changes + added.map(now => Change { section: now.section, was: none, now })
}

// The line that an approved order's section has become. The name decides only if no id does, as for
// a section that was removed and typed in again.
fn line_for(was: Order, approved: [Order], lines: [Line]) -> read Line? {
  if lines.first_where(line => line.section_id == was.section_id) is some(same) { return same }
  lines.first_where(line => {
    line.section.name == was.section and approved.all(it => it.section_id != line.section_id)
  })
}
