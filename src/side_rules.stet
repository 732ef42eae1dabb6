// How a saved side may change. `State.rules` applies these to every change, whatever made it.
import ../share/seats { Seat }
import ./side { Line, Side, no_approvals }

pub fn starts_blank(opened: Side) -> Bool {
  opened.approvals == no_approvals
    and opened.locked_at is none
    and opened.lines.all(line => line.rankings.first.is_empty() and line.rankings.second.is_empty())
}

// Whether what the customers approve is as it was.
fn is_same_sheet(before: Side, after: Side) -> Bool {
  after.lines == before.lines and after.prices == before.prices
}

// A revision is never used twice, so it tells an outdated sheet from the current one.
pub fn change_clears_approvals(before: Side, after: Side) -> Bool {
  if is_same_sheet(before, after) { return after.revision == before.revision }
  after.approvals == no_approvals and after.revision > before.revision
}

pub fn approvals_are_own(before: Side, after: Side, user_id: Str) -> Bool {
  (not gains_approval(before, after, :first) or after.customer_ids.first == user_id)
    and (not gains_approval(before, after, :second) or after.customer_ids.second == user_id)
}

// Someone else's approval only goes with the sheet that it was for. The record of what they
// approved stays even then.
pub fn others_approvals_stand(before: Side, after: Side, user_id: Str) -> Bool {
  (after.customer_ids.first == user_id or approval_stands(before, after, :first))
    and (after.customer_ids.second == user_id or approval_stands(before, after, :second))
}

fn approval_stands(before: Side, after: Side, seat: Seat) -> Bool {
  (after.approvals.at(seat) == before.approvals.at(seat) or not is_same_sheet(before, after))
    and after.last_approved.at(seat) == before.last_approved.at(seat)
    and after.last_approved_prices.at(seat) == before.last_approved_prices.at(seat)
}

// A customer's count goes up just when they approve or withdraw, and is never used twice. So it
// tells whether they've done either since a screen was drawn.
pub fn decisions_are_counted(before: Side, after: Side) -> Bool {
  is_counted(before, after, :first) and is_counted(before, after, :second)
}

fn is_counted(before: Side, after: Side, seat: Seat) -> Bool {
  if is_same_sheet(before, after) and after.approvals.at(seat) != before.approvals.at(seat) {
    after.decision_counts.at(seat) > before.decision_counts.at(seat)
  } else {
    after.decision_counts.at(seat) == before.decision_counts.at(seat)
  }
}

pub fn approved_only_if_complete(before: Side, after: Side) -> Bool {
  after.is_complete()
    or not (gains_approval(before, after, :first) or gains_approval(before, after, :second))
}

fn gains_approval(before: Side, after: Side, seat: Seat) -> Bool {
  after.approvals.at(seat) is not none and after.approvals.at(seat) != before.approvals.at(seat)
}

// Each approval that stands was given for just the orders that the butcher would get now.
pub fn approvals_are_current(saved: Side) -> Bool {
  if saved.approvals == no_approvals { return true }
  orders = saved.orders()
  saved.is_complete()
    and (saved.approvals.first is none or saved.last_approved.first == orders)
    and (saved.approvals.second is none or saved.last_approved.second == orders)
}

// Each approval that stands was given at just the prices that the side has now.
pub fn prices_are_approved(saved: Side) -> Bool {
  (saved.approvals.first is none or saved.last_approved_prices.first == saved.prices)
    and (saved.approvals.second is none or saved.last_approved_prices.second == saved.prices)
}

// Whoever gets a bill has approved its prices. This needs a side that was sound before the change.
pub fn is_billed_as_approved(before: Side, after: Side) -> Bool {
  was_sound = prices_are_approved(before) and (before.locked_at is none or before.is_approved())
  not was_sound
    or not after.is_billed()
    or (after.last_approved_prices.first == after.prices
      and after.last_approved_prices.second == after.prices)
}

// A revision is never used twice, so it tells even of prices that were changed and changed back.
pub fn price_change_is_counted(before: Side, after: Side) -> Bool {
  if after.prices == before.prices { return after.price_revision == before.price_revision }
  after.price_revision > before.price_revision
}

pub fn weight_change_is_counted(before: Side, after: Side) -> Bool {
  if after.weight == before.weight { return after.weight_revision == before.weight_revision }
  after.weight_revision > before.weight_revision
}

pub fn changes_only_weight(before: Side, after: Side) -> Bool {
  after == Side { ..before, weight: after.weight, weight_revision: after.weight_revision }
}

// All that anyone else can do to a customer's ranking is stop offering some of its cuts.
pub fn rankings_are_own(before: Side, after: Side, user_id: Str) -> Bool {
  (after.customer_ids.first == user_id or rankings_stand(before, after, :first))
    and (after.customer_ids.second == user_id or rankings_stand(before, after, :second))
}

pub fn rankings_stand(before: Side, after: Side, seat: Seat) -> Bool {
  claim if after.lines == before.lines { result }

  // A proof doesn't know that the lines' ids differ, so untouched ones are matched by position.
  are_untouched = lines_match(before, after, (was, now) => {
    now.section_id == was.section_id and now.rankings.at(seat) == was.rankings.at(seat)
  })

  are_untouched or after.lines.all(line => {
    earlier = before.lines.first_where(it => it.section_id == line.section_id)
      else return line.rankings.at(seat).is_empty()
    line.rankings.at(seat) == earlier.rankings.at(seat).filter(cut => line.section.offers(cut))
  })
}

// Whether the parts that a farmer decides are as they were.
pub fn keeps_farmers_parts(before: Side, after: Side) -> Bool {
  after.details == before.details
    and after.locked_at == before.locked_at
    and after.locked_names == before.locked_names
    and after.prices == before.prices
    and after.weight == before.weight
    and lines_match(before, after, (was, now) => {
      now.section_id == was.section_id and now.section == was.section
    })
}

fn lines_match(before: Side, after: Side, matches: fn(Line, Line) -> Bool) -> Bool {
  if after.lines.size != before.lines.size { return false }
  for index, line in before.lines {
    if not matches(line, after.lines[index]) { return false }
  }

  true
}
