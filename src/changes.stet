// What's different on a sheet since a customer last approved it. One new ranking can shift the
// turns, and so change sections that nobody touched.
import ../share/seats { Seat }
import ./side { Order, Side }

// `was` is none for a section that's new, and `now` for one that has no cut or has gone.
pub data Change { key section: Text, was: Order?, now: Order? }

// Returns none unless the customer has approved an earlier sheet, and not this one.
pub fn since_approval(saved: Side, seat: Seat) -> List<Change>? {
  between(try saved.cleared_approval(seat), saved.orders())
}

fn between(earlier: [Order], current: [Order]) -> List<Change> {
  var changes = List<Change>()
  for section in Set.of(earlier.map(it => it.section) + current.map(it => it.section)) {
    was = earlier.first_where(it => it.section == section)
    now = current.first_where(it => it.section == section)
    if was != now { changes.push(Change { section, was, now }) }
  }

  changes
}
