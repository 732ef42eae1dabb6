// A side's proposed cutting sheet, as the page gets it.
import ../share/billing { Prices }
import ../share/cuts { Section }
import ../share/seats { Pair }
import ./changes { Change, Renaming }
import ./matching { Outcome, Ranking }
import ./side { Line, Side }
import ./summary { Summary }

pub data SheetLine {
  key section_id: Text,
  section: Section,
  rankings: Pair<Ranking>,
  outcome: Outcome,
}

// What a decision about a sheet is made on.
pub data Version { side_id: Text, revision: Int }

pub data Sheet {
  side: Summary,
  revision: Int,
  decision_counts: Pair<Int>,
  lines: List<SheetLine>,
  prices: Prices?,
  price_revision: Int,

  // These are for the notice of a cleared approval, and the first is none if the reader has no
  // such approval. They aren't one record, since pages that are already open read them here.
  since_my_approval: List<Change>?,
  renamed_since_my_approval: List<Renaming>,
  last_approved_prices: Pair<Prices?>,
}

pub fn Sheet.new(saved: Side, take overview: Summary) -> Sheet {
  claim result.shows(saved) and result.side == old overview

  var lines = List<SheetLine>()
  for index, outcome in saved.outcomes() {
    line = saved.lines[index]
    lines.push(SheetLine {
      section_id: line.section_id,
      section: line.section,
      rankings: line.rankings,
      outcome,
    })
  }

  var since_my_approval: List<Change>? = none, renamed_since_my_approval = List<Renaming>()
  if overview.my_seat is some(seat) {
    since_my_approval = changes.cuts_since_approval(saved, seat)
    renamed_since_my_approval = changes.renamings_since_approval(saved, seat)
  }

  Sheet {
    side: overview,
    revision: saved.revision,
    decision_counts: saved.decision_counts,
    lines,
    prices: saved.prices,
    price_revision: saved.price_revision,
    since_my_approval,
    renamed_since_my_approval,
    last_approved_prices: saved.last_approved_prices,
  }
}

// It has the side's revision, prices and counts of decisions, and each of its sections in order,
// with both rankings and the outcome.
pub spec fn Sheet.shows(self, saved: Side) -> Bool {
  if @decision_counts != saved.decision_counts { return false }
  if @prices != saved.prices or @price_revision != saved.price_revision { return false }
  @revision == saved.revision and @lines.size == saved.lines.size and every i, line in saved.lines {
    @lines[i].section_id == line.section_id
      and @lines[i].section == line.section
      and @lines[i].rankings == line.rankings
      and @lines[i].outcome == saved.outcomes()[i]
  }
}
