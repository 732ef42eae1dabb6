// The farm's cut list, which each new side starts from. Only farmers can call these.
import server/backend { Staff }
import ../share/cuts { Section }
import ./state { State }

pub data ListedSection { key id: Text, section: Section }

// Returns the sections in the order that a cutting sheet has them.
pub fn in_order(db: State) -> List<ListedSection> {
  rows = db.cut_list.all().to_list().sorted_by(((_, entry)) => entry.position)
  rows.map(((id, entry)) => ListedSection { id, section: entry.section })
}

export query sections(_farmer: Staff, db: State) -> List<ListedSection> { in_order(db) }
