// The steps by which a side gets to an agreed sheet. Each refuses in words that the page can show.
import calls
import ../share/seats { Pair, Seat }
import ./matching { Ranking }
import ./side { Line, Side, no_approvals }

// Replaces one customer's ranking of one section, and returns that section's name. `was` is the
// ranking that their screen showed.
pub fn rank(edit saved: Side, seat: Seat, section_id: Str, was: Ranking, ranking: Ranking) -> Text {
  claim if saved.lines == old saved.lines {
    saved == old saved
  } else {
    saved.approvals.first is none and saved.approvals.second is none
  }

  check_unlocked(saved)
  index = saved.lines.find_where(line => line.section_id == section_id)
    else fail calls.invalid("The farm has taken that section off this side.")

  section = copy saved.lines[index].section
  var rankings = copy saved.lines[index].rankings
  if rankings.at(seat) == ranking { return section.name }
  if rankings.at(seat) != was {
    fail calls.invalid(
      "Your ranking of this section has changed since you saw it. Check it and try again."
    )
  }

  if not section.allows(ranking) {
    fail calls.invalid("Rank only the cuts that this section offers, each once.")
  }

  rankings.set(seat, ranking)
  var lines = copy saved.lines
  lines[index] = Line { ..saved.lines[index], rankings }
  revise(edit saved, lines)
  section.name
}

// Gives a side these sections in place of its own. Each ranking keeps the cuts that are still
// offered under the same name.
pub fn replace_sections(edit saved: Side, blank_lines: [Line]) {
  lines = blank_lines.map(blank => with_earlier_rankings(blank, saved.lines))
  revise(edit saved, lines)
}

fn with_earlier_rankings(blank: Line, earlier_lines: [Line]) -> Line {
  earlier = earlier_lines.first_where(line => line.section_id == blank.section_id) else return blank
  first = earlier.rankings.first.filter(cut => blank.section.offers(cut))
  second = earlier.rankings.second.filter(cut => blank.section.offers(cut))
  Line { ..blank, rankings: Pair { first, second } }
}

// `revision` is that of the sheet which the customer read.
pub fn approve(edit saved: Side, seat: Seat, revision: Int, now: Moment) {
  claim succeeds
    == (saved.locked_at is none and revision == old saved.revision and saved.is_complete())
  claim if succeeds { saved.approvals.at(seat) is not none } else { saved == old saved }
  claim saved.approvals.at(seat.other()) == (old saved).approvals.at(seat.other())

  check_unlocked(saved)
  check_current(saved, revision)
  if not saved.is_complete() {
    fail calls.invalid("Every section needs a cut that you both accept before you can approve.")
  }

  if saved.approvals.at(seat) is not none { return }
  saved.approvals.set(seat, now)
  saved.last_approved.set(seat, saved.orders())
}

pub fn withdraw_approval(edit saved: Side, seat: Seat) {
  check_unlocked(saved)
  if saved.approvals.at(seat) is none { return }
  saved.approvals.set(seat, none)
  saved.last_approved.set(seat, none)
}

// `revision` is that of the sheet which the farmer read.
pub fn lock(edit saved: Side, revision: Int, now: Moment) {
  claim if succeeds { revision == old saved.revision }

  check_unlocked(saved)
  check_current(saved, revision)
  if not saved.is_approved() {
    fail calls.invalid("Both customers have to approve the sheet first.")
  }

  saved.locked_at = now
}

fn check_current(saved: Side, revision: Int) {
  if revision != saved.revision {
    fail calls.invalid("The sheet has changed since you saw it. Read it again before you decide.")
  }
}

fn revise(edit saved: Side, take lines: List<Line>) {
  if lines == saved.lines { return }
  saved.lines = lines
  saved.revision += 1
  saved.approvals = no_approvals
}

pub fn check_unlocked(saved: Side) {
  if saved.locked_at is not none {
    fail calls.invalid("This sheet is locked for the butcher, so it can't be changed.")
  }
}
