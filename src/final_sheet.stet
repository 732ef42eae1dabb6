// The sheet that the butcher gets.
import calls
import fields
import ./side { Line, Side }
import ./summary { Summary }

pub data Order { section: Text, cut: Text, instructions: Text }

pub Order is fields.Fields

pub data FinalSheet { side: Summary, revision: Int, orders: List<Order> }

pub fn orders(saved: Side) -> List<Order> {
  claim succeeds == (saved.approvals.first is not none and saved.approvals.second is not none)

  // The butcher gets one order for each section, for a cut that both customers accepted.
  claim if succeeds {
    result.size == saved.lines.size
      and every i in 0..result.size { is_agreed(result[i], saved.lines[i]) }
  }

  if not saved.is_approved() {
    fail calls.forbidden("There's no final sheet until both customers approve.")
  }

  outcomes = saved.outcomes()
  List.filled_by(outcomes.size, index => {
    section = saved.lines[index].section
    :chosen(choice) = outcomes[index] else panic("only a complete sheet is approved")
    offered = section.cut_named(choice.cut) else panic("a ranking has only its section's cuts")
    Order { section: section.name, cut: choice.cut, instructions: offered.instructions }
  })
}

spec fn is_agreed(order: Order, line: Line) -> Bool {
  order.section == line.section.name
    and line.rankings.first.has(order.cut)
    and line.rankings.second.has(order.cut)
}
