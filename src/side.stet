// One side of beef, as it's saved.
import time
import ../share/cuts { Name, Note, Section }
import ../share/seats { Pair, Seat }
import ../share/stage { Stage }
import ./matching { Outcome, Ranking }

pub data Details { title: Name, butcher: Note = "", butcher_date: time.Date }

// A section as it was offered for this side, and what each customer accepts for it.
pub data Line {
  section_id: Text,
  section: Section,
  rankings: Pair<Ranking> = Pair { first: [], second: [] },
} where section.allows(rankings.first) and section.allows(rankings.second)

// The cutting sheet isn't saved, since it follows from the lines.
pub data Side {
  details: Details,
  customer_ids: Pair<Text>,
  lines: List<Line>,
  revision: Int = 1,  // This goes up whenever the lines change.
  approvals: Pair<Moment?> = no_approvals,
  locked_at: Moment? = none,
} where customer_ids.first != customer_ids.second

pub const no_approvals: Pair<Moment?> = Pair { first: none, second: none }

pub fn Side.seat_of(self, user_id: Str) -> Seat? {
  if user_id == @customer_ids.first { return :first }
  if user_id == @customer_ids.second { :second } else { none }
}

pub fn Side.outcomes(self) -> List<Outcome> { matching.propose(@lines.map(line => line.rankings)) }

// Whether every section has a cut that both accept.
pub fn Side.is_complete(self) -> Bool {
  claim result == every line in @lines {
    any cut in line.rankings.second { line.rankings.first.has(cut) }
  }

  @lines.all(line => line.rankings.first.any(cut => line.rankings.second.has(cut)))
}

pub fn Side.is_approved(self) -> Bool {
  @approvals.first is not none and @approvals.second is not none
}

pub fn Side.stage(self) -> Stage {
  if @locked_at is not none { return :locked }
  if @is_approved() { return :approved }
  if @is_complete() { return :approving }
  if @outcomes().has(:no_common_cut) { :disputed } else { :ranking }
}
