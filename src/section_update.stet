// Giving a side the farm's current cut list. A farmer reads a preview, and then confirms just that.
import calls { Seen }
import codec
import json { Json }
import sha256
import server/backend { User }
import ./agreement
import ./cut_list { ListedSection }
import ./side { Line, Side }
import ./state { State }
import ./summary { Summary }

// A side's lines as they are, and as the current cut list would leave them. So `after` has the
// whole cut list.
pub data Preview { basis: Basis, before: List<Line>, after: List<Line> }

// What a farmer confirms. `side` has the approvals, and the digest stands for the preview's lines,
// which can come to a megabyte.
pub data Basis { side: Summary, digest: Text }

pub fn is_offered(db: State, saved: Side) -> Bool {
  own = saved.lines.map(line => ListedSection { id: line.section_id, section: line.section })
  own != cut_list.in_order(db)
}

pub fn preview(db: State, farmer: User, id: Str, saved: Side) -> Preview {
  updated = with_current_cut_list(db, saved)
  Preview {
    basis: basis_of(db, farmer, id, saved, updated),
    before: saved.lines,
    after: updated.lines,
  }
}

// Returns the updated side, and refuses if that isn't what the preview showed.
pub fn confirm(db: State, farmer: User, saved: Side, seen: Seen<Basis>) -> Side {
  agreement.check_unlocked(saved)
  updated = with_current_cut_list(db, saved)
  seen.check_unchanged(
    basis_of(db, farmer, seen.value.side.id, saved, updated),
    message: "The cut list or this side has changed since your preview, so nothing was updated. Look again.",
  )
  updated
}

fn with_current_cut_list(db: State, saved: Side) -> Side {
  var updated = copy saved
  agreement.replace_sections(edit updated, cut_list.blank_lines(db))
  updated
}

fn basis_of(db: State, farmer: User, id: Str, saved: Side, updated: Side) -> Basis {
  Basis { side: Summary(db, farmer, id, saved), digest: digest_of(saved.lines, updated.lines) }
}

data Comparison { before: List<Line>, after: List<Line> }

Comparison is Json

pub fn digest_of(before: List<Line>, after: List<Line>) -> Text {
  codec.hex(sha256.sha256(json.encode(Comparison { before, after })))
}
