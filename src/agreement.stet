// The steps by which a side gets to an agreed sheet. Each refuses in words that the page can show.
import calls
import ../share/billing { Prices, Weight }
import ../share/seats { Pair, Seat }
import ./matching { Ranking }
import ./side { Line, Side, no_approvals }
import ./side_rules

// Replaces one customer's ranking of one section, and returns that section's name. `was` is the
// ranking that their screen showed.
pub fn rank(edit saved: Side, seat: Seat, section_id: Str, was: Ranking, ranking: Ranking) -> Text {
  claim if saved.lines == old saved.lines {
    saved == old saved
  } else {
    saved.approvals.first is none and saved.approvals.second is none
  }

  claim succeeds == can_rank(old saved, seat, section_id, was, ranking)
  claim if succeeds {
    is_reranked(old saved, saved, seat, section_id, ranking)
  } else {
    saved == old saved
  }

  check_unlocked(saved)
  index = saved.lines.find_where(line => line.section_id == section_id)
    else fail calls.invalid("The farm has taken that section off this side.")

  section = copy saved.lines[index].section
  var rankings = copy saved.lines[index].rankings
  if rankings.at(seat) == ranking { return section.name }
  if rankings.at(seat) != was {
    fail calls.invalid(
      "Your ranking of this section has changed since you saw it. Check it and try again."
    )
  }

  if not section.allows(ranking) {
    fail calls.invalid("Rank only the cuts that this section offers, each once.")
  }

  rankings.set(seat, ranking)
  var lines = copy saved.lines
  lines[index] = Line { ..saved.lines[index], rankings }
  revise(edit saved, lines)
  section.name
}

// Gives a side these sections in place of its own. Each ranking keeps the cuts that are still
// offered under the same name.
pub fn replace_sections(edit saved: Side, blank_lines: [Line]) {
  proved require every blank in blank_lines {
    blank.rankings.first.is_empty() and blank.rankings.second.is_empty()
  }

  claim is_revised(old saved, saved) and saved.lines.size == blank_lines.size
  claim every i, line in saved.lines {
    line.section_id == blank_lines[i].section_id
      and line.section == blank_lines[i].section
      and line.rankings.first == carried_over((old saved).lines, line, :first)
      and line.rankings.second == carried_over((old saved).lines, line, :second)
  }

  // Without this, the proof of "nobody ranks for someone else" in State.rules only just passes.
  claim side_rules.rankings_stand(old saved, saved, :first)
    and side_rules.rankings_stand(old saved, saved, :second)

  lines = blank_lines.map(blank => with_earlier_rankings(blank, saved.lines))
  revise(edit saved, lines)
}

fn with_earlier_rankings(blank: Line, earlier_lines: [Line]) -> Line {
  earlier = earlier_lines.first_where(line => line.section_id == blank.section_id) else return blank
  first = earlier.rankings.first.filter(cut => blank.section.offers(cut))
  second = earlier.rankings.second.filter(cut => blank.section.offers(cut))
  Line { ..blank, rankings: Pair { first, second } }
}

// `price_revision` is that of the prices which the farmer's screen showed.
pub fn set_prices(edit saved: Side, price_revision: Int, prices: Prices) {
  claim succeeds
    == (old saved.locked_at is none
      and (old saved.prices == prices or price_revision == old saved.price_revision))

  claim if succeeds { is_repriced(old saved, saved, prices) } else { saved == old saved }

  check_unlocked(saved)
  if saved.prices == prices { return }
  if price_revision != saved.price_revision {
    fail calls.invalid("The prices have changed since you saw them. Check them and try again.")
  }

  saved.prices = prices
  saved.price_revision += 1
  outdate(edit saved)
}

// `weight_revision` is that of the weight which the farmer's screen showed.
pub fn set_weight(edit saved: Side, weight_revision: Int, weight: Weight) {
  claim succeeds
    == (old saved.prices is not none
      and (old saved.weight == weight or weight_revision == old saved.weight_revision))

  claim if succeeds { is_reweighed(old saved, saved, weight) } else { saved == old saved }

  check_priced(saved)
  if saved.weight == weight { return }
  if weight_revision != saved.weight_revision {
    fail calls.invalid("The weight has changed since you saw it. Check it and try again.")
  }

  saved.weight = weight
  saved.weight_revision += 1
}

// `revision`, `prices` and `decision_count` are those of the sheet which the customer read.
pub fn approve(
  edit saved: Side,
  seat: Seat,
  revision: Int,
  prices: Prices?,
  decision_count: Int,
  now: Moment,
) {
  claim succeeds
    == (saved.locked_at is none
      and revision == old saved.revision
      and prices == old saved.prices
      and saved.is_complete()
      and ((old saved).approvals.at(seat) is not none
        or decision_count == (old saved).decision_counts.at(seat)))

  claim if succeeds { saved.approvals.at(seat) is not none } else { saved == old saved }
  claim changes_only_approval(old saved, saved, seat)

  // Approving a second time changes nothing.
  claim if succeeds and (old saved).approvals.at(seat) is none {
    saved.approvals.at(seat) == now
      and saved.last_approved.at(seat) == (old saved).orders()
      and saved.last_approved_prices.at(seat) == old saved.prices
      and saved.decision_counts.at(seat) == decision_count + 1
  } else {
    saved == old saved
  }

  check_unlocked(saved)
  check_current(saved, revision)

  // A page from before there were prices gets the current revision, but doesn't show them.
  if prices != saved.prices {
    fail calls.invalid("This page isn't showing the side's prices. Reload it before you approve.")
  }

  if not saved.is_complete() {
    fail calls.invalid("Every section needs a cut that you both accept before you can approve.")
  }

  if saved.approvals.at(seat) is not none { return }
  count_decision(edit saved, seat, decision_count)
  saved.approvals.set(seat, now)
  saved.last_approved.set(seat, saved.orders())
  saved.last_approved_prices.set(seat, saved.prices)
}

pub fn withdraw_approval(edit saved: Side, seat: Seat, decision_count: Int) {
  claim succeeds
    == (old saved.locked_at is none
      and ((old saved).approvals.at(seat) is none
        or decision_count == (old saved).decision_counts.at(seat)))

  claim changes_only_approval(old saved, saved, seat)
  claim if succeeds and (old saved).approvals.at(seat) is not none {
    saved.approvals.at(seat) is none
      and saved.last_approved.at(seat) is none
      and saved.last_approved_prices.at(seat) is none
      and saved.decision_counts.at(seat) == decision_count + 1
  } else {
    saved == old saved
  }

  // The proof of State.rules needs this for "each approval and withdrawal is counted".
  claim side_rules.decisions_are_counted(old saved, saved)

  check_unlocked(saved)
  if saved.approvals.at(seat) is none { return }
  count_decision(edit saved, seat, decision_count)
  saved.approvals.set(seat, none)
  saved.last_approved.set(seat, none)
  saved.last_approved_prices.set(seat, none)
}

fn count_decision(edit saved: Side, seat: Seat, seen_count: Int) {
  if seen_count != saved.decision_counts.at(seat) {
    fail calls.invalid(
      "You've approved or withdrawn since you saw this sheet. Read it again before you decide."
    )
  }

  saved.decision_counts.set(seat, seen_count + 1)
}

// `revision` and `names` are those of the sheet which the farmer read.
pub fn lock(edit saved: Side, revision: Int, names: Pair<Text>, now: Moment) {
  claim succeeds
    == (old saved.locked_at is none
      and revision == old saved.revision
      and old saved.approvals.first is not none
      and old saved.approvals.second is not none)

  claim saved
    == if succeeds { Side { ..old saved, locked_at: now, locked_names: names } } else { old saved }

  check_unlocked(saved)
  check_current(saved, revision)
  if not saved.is_approved() {
    fail calls.invalid("Both customers have to approve the sheet first.")
  }

  saved.locked_at = now
  saved.locked_names = names
}

fn check_current(saved: Side, revision: Int) {
  if revision != saved.revision {
    fail calls.invalid("The sheet has changed since you saw it. Read it again before you decide.")
  }
}

fn revise(edit saved: Side, take lines: List<Line>) {
  if lines == saved.lines { return }
  saved.lines = lines
  outdate(edit saved)
}

fn outdate(edit saved: Side) {
  saved.revision += 1
  saved.approvals = no_approvals
}

pub fn check_unlocked(saved: Side) {
  if saved.locked_at is not none {
    fail calls.invalid("This sheet is locked for the butcher, so it can't be changed.")
  }
}

pub fn check_priced(saved: Side) {
  if saved.prices is none {
    fail calls.invalid("This side has no prices, so it can't have a weight or payments.")
  }
}

// ## What the claims mean

// The ranking has only cuts that are offered, each once, and doesn't replace one that's unseen.
pub spec fn can_rank(
  saved: Side,
  seat: Seat,
  section_id: Str,
  was: Ranking,
  ranking: Ranking,
) -> Bool {
  line = saved.lines.first_where(it => it.section_id == section_id) else return false
  saved.locked_at is none
    and (line.rankings.at(seat) == was or line.rankings.at(seat) == ranking)
    and every name in ranking {
      ranking.count(other => other == name) == 1
        and any cut in line.section.cuts { cut.name == name }
    }
}

// This customer's ranking of this section is now `ranking`, and every other is as it was.
pub spec fn is_reranked(
  before: Side,
  after: Side,
  seat: Seat,
  section_id: Str,
  ranking: Ranking,
) -> Bool {
  index = before.lines.find_where(line => line.section_id == section_id) else return false
  is_revised(before, after)
    and after.lines.size == before.lines.size
    and every i, line in before.lines {
      after.lines[i].section_id == line.section_id
        and after.lines[i].section == line.section
        and after.lines[i].rankings.at(seat.other()) == line.rankings.at(seat.other())
        and after.lines[i].rankings.at(seat)
          == if i == index { ranking } else { line.rankings.at(seat) }
    }
}

// New lines take the next revision and clear both approvals. Nothing else changes.
pub spec fn is_revised(before: Side, after: Side) -> Bool {
  if after.lines == before.lines { return after == before }
  after.revision == before.revision + 1
    and after == Side {
      ..before,
      lines: after.lines,
      revision: after.revision,
      approvals: Pair { first: none, second: none },
    }
}

// New prices take the next revisions and clear both approvals. Nothing else changes.
pub spec fn is_repriced(before: Side, after: Side, prices: Prices) -> Bool {
  if before.prices == prices { return after == before }
  after.revision == before.revision + 1
    and after.price_revision == before.price_revision + 1
    and after == Side {
      ..before,
      prices,
      price_revision: after.price_revision,
      revision: after.revision,
      approvals: Pair { first: none, second: none },
    }
}

// A new weight takes the next revision of its own. Nothing else changes, so no approval is cleared
// or outdated.
pub spec fn is_reweighed(before: Side, after: Side, weight: Weight) -> Bool {
  if before.weight == weight { return after == before }
  after.weight_revision == before.weight_revision + 1
    and after == Side { ..before, weight, weight_revision: after.weight_revision }
}

// What's still offered of this customer's earlier ranking of the line's section, in the same order.
spec fn carried_over(earlier_lines: [Line], line: Line, seat: Seat) -> [Text] {
  earlier = earlier_lines.first_where(it => it.section_id == line.section_id) else return []
  earlier.rankings.at(seat).filter(name => line.section.cuts.any(cut => cut.name == name))
}

pub spec fn changes_only_approval(before: Side, after: Side, seat: Seat) -> Bool {
  after == Side {
    ..before,
    approvals: after.approvals,
    last_approved: after.last_approved,
    last_approved_prices: after.last_approved_prices,
    decision_counts: after.decision_counts,
  }
    and after.approvals.at(seat.other()) == before.approvals.at(seat.other())
    and after.last_approved.at(seat.other()) == before.last_approved.at(seat.other())
    and after.last_approved_prices.at(seat.other()) == before.last_approved_prices.at(seat.other())
    and after.decision_counts.at(seat.other()) == before.decision_counts.at(seat.other())
}
