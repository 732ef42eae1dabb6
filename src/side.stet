// One side of beef, as it's saved.
import fields
import time
import server/store
import ../share/billing { Prices, Usd, Weight }
import ../share/cuts { Name, Note, Section }
import ../share/seats { Pair, Seat }
import ../share/stage { Stage }
import ./charges { Charges }
import ./ledger { Ledger }
import ./matching { Outcome, Ranking }

pub data Details { title: Name, butcher: Note = "", butcher_date: time.Date }

// A section as it was offered for this side, and what each customer accepts for it.
pub data Line {
  section_id: Text,
  section: Section,
  rankings: Pair<Ranking> = Pair { first: [], second: [] },
} where section.allows(rankings.first) and section.allows(rankings.second)

// How the butcher is to cut one section. `section_id` is none only in an approval that had already
// been cleared when ids began to be saved.
pub data Order { section: Text, cut: Text, instructions: Text, section_id: Text? = none }

pub Order is fields.Fields

// The cutting sheet isn't saved, since it follows from the lines.
pub data Side {
  details: Details,
  customer_ids: Pair<Text>,
  lines: List<Line>,
  revision: Int = 1,  // This goes up whenever the lines or the prices change.
  approvals: Pair<Moment?> = no_approvals,
  locked_at: Moment? = none,

  // This outlasts an approval that's cleared, so that the customer can be shown what's new.
  last_approved: Pair<List<Order>?> = Pair { first: none, second: none },

  // The customers' names for the butcher's sheet. A side that an early release locked has none.
  locked_names: Pair<Text>? = none,

  // This goes up when a customer approves or withdraws, so that a late request can be told apart.
  decision_counts: Pair<Int> = Pair { first: 0, second: 0 },

  prices: Prices? = none,
  price_revision: Int = 0,  // This goes up whenever the prices change.

  // The prices that go with `last_approved`, if the side had any then.
  last_approved_prices: Pair<Prices?> = Pair { first: none, second: none },

  weight: Weight? = none,
  weight_revision: Int = 0,  // This goes up whenever the weight changes.
} where customer_ids.first != customer_ids.second

pub const no_approvals: Pair<Moment?> = Pair { first: none, second: none }

pub fn Side.seat_of(self, user_id: Str) -> Seat? {
  claim every seat: Seat { (result == seat) == (@customer_ids.at(seat) == user_id) }

  if user_id == @customer_ids.first { return :first }
  if user_id == @customer_ids.second { :second } else { none }
}

pub fn Side.outcomes(self) -> List<Outcome> {
  claim result.size == @lines.size
  claim every i, line in @lines {
    matching.is_right(result[i], line.rankings, matching.turn_after(result[..i]))
  }

  matching.propose(@lines.map(line => line.rankings))
}

// Has an order for each section that has a cut so far.
pub fn Side.orders(self) -> List<Order> {
  claim if @is_complete() {
    result.size == @lines.size and every i, line in @lines {
      result[i].section_id == line.section_id
        and carries_out(result[i], line.section, @outcomes()[i])
    }
  }

  var orders = List<Order>()
  for index, outcome in @outcomes() {
    if outcome is :chosen(choice) { orders.push(@lines[index].order_for(choice.cut)) }
  }

  orders
}

// The order is for the cut that this section got, with the farmer's instructions for that cut.
pub spec fn carries_out(order: Order, section: Section, outcome: Outcome) -> Bool {
  outcome is :chosen(choice)
    and order.section == section.name
    and order.cut == choice.cut
    and section.cuts.first_where(cut => cut.name == choice.cut) is some(offered)
    and order.instructions == offered.instructions
}

fn Line.order_for(self, cut: Text) -> Order {
  offered = @section.cut_named(cut) else panic("a ranking has only its section's cuts")
  Order { section: @section.name, cut, instructions: offered.instructions, section_id: @section_id }
}

// Whether every section has a cut that both accept.
pub fn Side.is_complete(self) -> Bool {
  claim result == every line in @lines {
    any cut in line.rankings.second { line.rankings.first.has(cut) }
  }

  @lines.all(line => line.rankings.first.any(cut => line.rankings.second.has(cut)))
}

// The names of the sections that have no common choice.
pub fn Side.disputed_sections(self) -> List<Text> {
  claim every i, line in @lines {
    if @outcomes()[i] is :no_common_cut { result.has(line.section.name) }
  }

  claim every name in result {
    any i, line in @lines {
      line.section.name == name and @outcomes()[i] is :no_common_cut
    }
  }

  @lines
    .filter(line => matching.has_no_common_cut(line.rankings))
    .map(line => Text(line.section.name))
}

pub fn Side.is_section_disputed(self, section_id: Str) -> Bool {
  @lines.any(line => line.section_id == section_id and matching.has_no_common_cut(line.rankings))
}

pub fn Side.is_approved(self) -> Bool {
  @approvals.first is not none and @approvals.second is not none
}

// What this customer approved, if a change has cleared that and they haven't approved since.
pub fn Side.cleared_approval(self, seat: Seat) -> List<Order>? {
  if @approvals.at(seat) is not none { return none }
  @last_approved.at(seat)
}

pub fn Side.is_ready(self) -> Bool {
  claim result == (@stage() is :approved)

  @is_approved() and @locked_at is none
}

// These are only an estimate until the side is billed.
pub fn Side.charges(self) -> Charges? {
  claim match (@prices, @weight) {
    (some(prices), some(weight)) => result is some(charged) and charged.are_for(prices, weight)
    else => result is none
  }

  Charges(try @prices, try @weight)
}

pub fn Side.is_billed(self) -> Bool { @weight is not none and @locked_at is not none }

// What a customer with these payments owes. There's no balance until the side is billed.
pub fn Side.balance(self, seat: Seat, paid: Ledger) -> Usd? {
  claim @has_balance(seat, paid, result)

  if not @is_billed() { return none }
  (try @charges()).shares.at(seat) - paid.held()
}

// Once the side is weighed and locked, a balance is that customer's share, less their payments,
// plus their refunds.
pub spec fn Side.has_balance(self, seat: Seat, paid: Ledger, balance: Usd?) -> Bool {
  (some(charged), some(_)) = (@charges(), @locked_at) else return balance is none
  balance is some(owed)
    and owed.units
      == charged.shares.at(seat).units - paid.cents_of(:payment) + paid.cents_of(:refund)
}

// This is never `:paid_up`, which depends on the payments and on who is looking.
pub fn Side.stage(self) -> Stage {
  if @locked_at is not none { return :locked }
  if @is_approved() { return :approved }
  if @is_complete() { return :approving }
  if @lines.any(line => matching.has_no_common_cut(line.rankings)) { :disputed } else { :ranking }
}

// ## Sides that an earlier release saved

pub Side is store.Row {
  version = 2

  fn upgrade(take earlier: SideV1) -> Side {
    Side {
      details: earlier.details,
      customer_ids: earlier.customer_ids,
      lines: earlier.lines,
      revision: earlier.revision,
      approvals: earlier.approvals,
      locked_at: earlier.locked_at,
      last_approved: Pair {
        first: with_section_ids(
          earlier.last_approved.first, earlier.approvals.first, earlier.lines,
        ),
        second: with_section_ids(
          earlier.last_approved.second, earlier.approvals.second, earlier.lines,
        ),
      },
      locked_names: earlier.locked_names,
      decision_counts: earlier.decision_counts,
      prices: earlier.prices,
      price_revision: earlier.price_revision,
      last_approved_prices: earlier.last_approved_prices,
      weight: earlier.weight,
      weight_revision: earlier.weight_revision,
    }
  }
}

// An approval that stands is for just the side's lines, in order. One that has been cleared can't
// show which section was which.
fn with_section_ids(approved: List<Order>?, approved_at: Moment?, lines: [Line]) -> List<Order>? {
  var orders = try approved
  if approved_at is none { return orders }
  for index, edit order in orders { order.section_id = lines.get(index)?.section_id }
  orders
}

// Its orders have no ids.
data SideV1 {
  details: Details,
  customer_ids: Pair<Text>,
  lines: List<Line>,
  revision: Int = 1,
  approvals: Pair<Moment?> = no_approvals,
  locked_at: Moment? = none,
  last_approved: Pair<List<Order>?> = Pair { first: none, second: none },
  locked_names: Pair<Text>? = none,
  decision_counts: Pair<Int> = Pair { first: 0, second: 0 },
  prices: Prices? = none,
  price_revision: Int = 0,
  last_approved_prices: Pair<Prices?> = Pair { first: none, second: none },
  weight: Weight? = none,
  weight_revision: Int = 0,
} where customer_ids.first != customer_ids.second

pub SideV1 is store.Row
