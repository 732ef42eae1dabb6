// The sheet that the butcher gets.
import calls
import ./side { Line, Order, Side }
import ./summary { Summary }

pub data FinalSheet { side: Summary, revision: Int, orders: List<Order> }

pub fn orders(saved: Side) -> List<Order> {
  claim succeeds == (saved.approvals.first is not none and saved.approvals.second is not none)

  // The butcher gets one order for each section, for a cut that both customers accepted.
  claim if succeeds {
    result.size == saved.lines.size
      and every i in 0..result.size { is_agreed(result[i], saved.lines[i]) }
  }

  if not saved.is_approved() {
    fail calls.forbidden("There's no final sheet until both customers approve.")
  }

  outcomes = saved.outcomes()
  List.filled_by(outcomes.size, index => {
    :chosen(choice) = outcomes[index] else panic("only a complete sheet is approved")
    saved.lines[index].order_for(choice.cut)
  })
}

spec fn is_agreed(order: Order, line: Line) -> Bool {
  order.section == line.section.name
    and line.rankings.first.has(order.cut)
    and line.rankings.second.has(order.cut)
}
