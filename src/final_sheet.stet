// The sheet that the butcher gets, and locking it.
import calls { Seen }
import server/backend { User }
import ./agreement
import ./sheet { Sheet }
import ./side { Line, Order, Side }
import ./state { State }
import ./summary { Summary }

pub data FinalSheet { side: Summary, revision: Int, orders: List<Order>, has_prices: Bool }

// All that a farmer reads before they lock a sheet. The revision stands for its orders.
pub data Printout { side: Summary, revision: Int }

pub fn FinalSheet.new(db: State, farmer: User, id: Str, saved: Side) -> FinalSheet {
  FinalSheet {
    side: Summary.for_butcher(db, farmer, id, saved),
    revision: saved.revision,
    orders: orders(saved),
    has_prices: saved.prices is not none,
  }
}

// Refuses unless the sheet is just as the farmer read it.
pub fn lock(db: State, farmer: User, edit saved: Side, seen: Seen<Printout>, now: Moment) {
  current = Printout {
    side: Summary.for_butcher(db, farmer, seen.value.side.id, saved),
    revision: saved.revision,
  }

  // This comes first, since its refusals say more.
  agreement.lock(edit saved, seen.value.revision, current.side.names(), now)
  seen.check_unchanged(current)
}

pub fn orders(saved: Side) -> List<Order> {
  claim succeeds == (saved.approvals.first is not none and saved.approvals.second is not none)

  // The butcher gets one order for each section, for a cut that both customers accepted.
  claim if succeeds {
    result.size == saved.lines.size
      and every i in 0..result.size { is_agreed(result[i], saved.lines[i]) }
  }

  // They're the orders that an approval records.
  claim if succeeds { saved.is_complete() and result == saved.orders() }

  if not saved.is_approved() {
    fail calls.forbidden("There's no final sheet until both customers approve.")
  }

  if not saved.is_complete() { panic("only a complete sheet is approved") }
  saved.orders()
}

// Line for line, the butcher gets the sheet that's sent to the customers, whoever `overview` is
// for.
pub proof fn is_what_was_shown(saved: Side, overview: Summary) {
  claim if orders(saved) returns given and Sheet(saved, overview) returns shown {
    given.size == shown.lines.size
      and every i, line in shown.lines { side.carries_out(given[i], line.section, line.outcome) }
  }
}

spec fn is_agreed(order: Order, line: Line) -> Bool {
  order.section == line.section.name
    and line.rankings.first.has(order.cut)
    and line.rankings.second.has(order.cut)
}
