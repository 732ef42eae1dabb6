// The steps by which a side gets to an agreed sheet. Each refuses in words that the page can show.
import calls
import ../share/seats { Seat }
import ./matching { Ranking }
import ./side { Line, Side, no_approvals }

// Replaces one customer's ranking of one section. `was` is the ranking that their screen showed.
pub fn rank(edit saved: Side, seat: Seat, section_id: Str, was: Ranking, ranking: Ranking) {
  check_unlocked(saved)
  index = saved.lines.find_where(line => line.section_id == section_id)
    else fail calls.invalid("The farm has taken that section off this side.")

  var rankings = copy saved.lines[index].rankings
  if rankings.at(seat) == ranking { return }
  if rankings.at(seat) != was {
    fail calls.invalid(
      "Your ranking of this section has changed since you saw it. Check it and try again."
    )
  }

  if not saved.lines[index].section.allows(ranking) {
    fail calls.invalid("Rank only the cuts that this section offers, each once.")
  }

  rankings.set(seat, ranking)
  var lines = copy saved.lines
  lines[index] = Line { ..saved.lines[index], rankings }
  revise(edit saved, lines)
}

fn revise(edit saved: Side, take lines: List<Line>) {
  if lines == saved.lines { return }
  saved.lines = lines
  saved.revision += 1
  saved.approvals = no_approvals
}

pub fn check_unlocked(saved: Side) {
  if saved.locked_at is not none {
    fail calls.invalid("This sheet is locked for the butcher, so it can't be changed.")
  }
}
