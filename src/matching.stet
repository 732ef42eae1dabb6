// How two customers' rankings become one cutting sheet.
import ../share/seats { Pair, Seat }

// The names of the cuts that a customer accepts for one section, with their favorite first.
pub type Ranking = List<Text>

// `tie_winner` is whose turn it was, if another cut had as good a combined rank.
pub data Choice { cut: Text, tie_winner: Seat? = none }

// A section is `unranked` until each customer has accepted at least one of its cuts.
pub type Outcome = unranked | no_common_cut | chosen(Choice)

pub fn Outcome.tie_winner(self) -> Seat? {
  if self is :chosen(choice) { choice.tie_winner } else { none }
}

// Decides each section, going down the sheet.
pub fn propose(sections: [Pair<Ranking>]) -> List<Outcome> {
  claim result.size == sections.size
  claim every i in 0..sections.size { is_right(result[i], sections[i], turn_after(result[..i])) }

  // Neither customer ever wins two more ties than the other.
  claim 0 <= ties_won(result, :first) - ties_won(result, :second) <= 1

  var outcomes = List<Outcome>(), turn = Seat.first
  for done, rankings in sections {
    invariant every i in 0..done {
      is_right(outcomes[i], sections[i], turn_after(outcomes[..i]))
    }

    invariant ties_won(outcomes, :first) - ties_won(outcomes, :second)
      == if turn is :first { 0 } else { 1 }

    outcome = decide(rankings, turn)
    if outcome.tie_winner() is not none { turn = turn.other() }
    outcomes.push(outcome)
  }

  outcomes
}

// Decides one section, where a tie favors the customer whose `turn` it is.
fn decide(rankings: Pair<Ranking>, turn: Seat) -> Outcome {
  claim is_right(result, rankings, turn)

  // They're never given a cut when there's another that both would rather have.
  claim if result is :chosen(choice) {
    every cut in rankings.first {
      not (prefers(rankings.first, cut, choice.cut) and prefers(rankings.second, cut, choice.cut))
    }
  }

  if rankings.first.is_empty() or rankings.second.is_empty() { return :unranked }

  // `min_by` gives the earliest of equals, so going in the favored customer's order settles a tie.
  common = rankings.at(turn).filter(cut => rankings.at(turn.other()).has(cut))
  best = common.min_by(cut => combined_rank(rankings, cut)) else return :no_common_cut
  is_tie =
    common.any(cut => cut != best and combined_rank(rankings, cut) == combined_rank(rankings, best))
  :chosen(Choice { cut: best, tie_winner: if is_tie { turn } else { none } })
}

// Whether a section's outcome is `:no_common_cut`. That doesn't depend on whose turn it is, so this
// can tell without deciding the whole sheet.
pub fn has_no_common_cut(rankings: Pair<Ranking>) -> Bool {
  claim every outcome: Outcome {
    every turn: Seat {
      if is_right(outcome, rankings, turn) { result == (outcome is :no_common_cut) }
    }
  }

  Pair { first, second } = rankings
  not first.is_empty() and not second.is_empty() and not first.any(cut => second.has(cut))
}

// Lower is better. The cut has to be in both rankings.
fn combined_rank(rankings: Pair<Ranking>, cut: Text) -> Int {
  (some(first), some(second)) = (rankings.first.find(cut), rankings.second.find(cut))
    else panic("both customers accept this cut")
  first + second
}

// ## What the claims mean

pub spec fn is_right(outcome: Outcome, rankings: Pair<Ranking>, turn: Seat) -> Bool {
  have_both_ranked = rankings.first.size > 0 and rankings.second.size > 0
  match outcome {
    :unranked => not have_both_ranked
    :no_common_cut => have_both_ranked
      and every cut in rankings.first { not rankings.second.has(cut) }
    :chosen(choice) => is_best(choice.cut, rankings) and follows_turn(choice, rankings, turn)
  }
}

// Both accept this cut, and none that both accept has a lower sum of places.
spec fn is_best(cut: Text, rankings: Pair<Ranking>) -> Bool {
  rankings.first.has(cut) and rankings.second.has(cut) and every rival in rankings.first {
    if rankings.second.has(rival) {
      sum_of_places(cut, rankings) <= sum_of_places(rival, rankings)
    }
  }
}

// A tie is reported just when there is one, and goes the way that the favored customer prefers.
spec fn follows_turn(choice: Choice, rankings: Pair<Ranking>, turn: Seat) -> Bool {
  favored = if turn is :first { rankings.first } else { rankings.second }
  if every rival in rankings.first { not ties_with(rival, choice.cut, rankings) } {
    return choice.tie_winner is none
  }

  choice.tie_winner == turn and every rival in rankings.first {
    if ties_with(rival, choice.cut, rankings) { prefers(favored, choice.cut, rival) }
  }
}

spec fn ties_with(rival: Text, cut: Text, rankings: Pair<Ranking>) -> Bool {
  rival != cut
    and rankings.second.has(rival)
    and sum_of_places(rival, rankings) == sum_of_places(cut, rankings)
}

spec fn sum_of_places(cut: Text, rankings: Pair<Ranking>) -> Int {
  (rankings.first.find(cut) else 0) + (rankings.second.find(cut) else 0)
}

spec fn prefers(ranking: Ranking, better: Text, worse: Text) -> Bool {
  ranking.find(better) is some(high) and ranking.find(worse) is some(low) and high < low
}

spec fn ties_won(outcomes: [Outcome], seat: Seat) -> Int {
  outcomes.count(outcome => outcome is :chosen(choice) and choice.tie_winner == seat)
}

pub spec fn turn_after(earlier: [Outcome]) -> Seat {
  if ties_won(earlier, :first) == ties_won(earlier, :second) { :first } else { :second }
}
