// The farm's cut list, which each new side starts from. Only farmers can call these.
import calls { Edit, Seen }
import server/backend { Staff, Tx }
import ../share/cuts { Section }
import ./side { Line }
import ./standard_cuts
import ./state { CutListEntry, State }

const max_sections = 30

pub data ListedSection { key id: Text, section: Section }

// Returns the sections in the order that a cutting sheet has them.
pub fn in_order(db: State) -> List<ListedSection> {
  rows = db.cut_list.all().to_list().sorted_by(((_, entry)) => entry.position)
  rows.map(((id, entry)) => ListedSection { id, section: entry.section })
}

// The lines of a side that has this cut list, and no rankings yet.
pub fn blank_lines(db: State) -> List<Line> {
  listed = in_order(db)
  if listed.is_empty() {
    fail calls.invalid("Add some sections to your cut list first.")
  }

  listed.map(it => Line { section_id: it.id, section: it.section })
}

export query sections(_farmer: Staff, db: State) -> List<ListedSection> { in_order(db) }

// Returns the new section's id.
export mutation add(_farmer: Staff, edit db: State, edit tx: Tx, section: Section) -> Text {
  if db.cut_list.size() >= max_sections {
    fail calls.invalid("A cut list can have up to {max_sections} sections.")
  }

  id = tx.new_id()
  check_names(db, id, section)
  last_position = db.cut_list.all().values().map(entry => entry.position).max() else 0
  db.cut_list.insert(id, CutListEntry { position: last_position + 1, section })
  id
}

export mutation update(_farmer: Staff, edit db: State, id: Text, change: Edit<Section>) -> Section {
  saved = find(db, id)
  section = change.over(saved.section)
  check_names(db, id, section)
  db.cut_list.put(id, CutListEntry { ..saved, section })
  section
}

export mutation remove(_farmer: Staff, edit db: State, seen: Seen<ListedSection>) {
  id = seen.value.id
  seen.check_unchanged(ListedSection { id, section: find(db, id).section })
  db.cut_list.remove(id)
}

// Puts a section just before another, or else last. The order matters, since ties are shared out
// going down the sheet.
export mutation move(_farmer: Staff, edit db: State, id: Text, before_id: Text?) {
  var ids = in_order(db).map(listed => listed.id).filter(other => other != id)
  place = if before_id is some(next_id) {
    ids.find(next_id) else fail calls.not_found("The section after it has been removed. Try again.")
  } else {
    ids.size
  }

  ids.insert(place, id)
  for position, section_id in ids {
    db.cut_list.put(section_id, CutListEntry { ..find(db, section_id), position })
  }
}

export mutation load_standard(_farmer: Staff, edit db: State, edit tx: Tx) {
  if db.cut_list.size() > 0 {
    fail calls.invalid("Your cut list already has sections in it.")
  }

  for position, section in standard_cuts.sections {
    db.cut_list.insert(tx.new_id(), CutListEntry { position, section })
  }
}

fn find(db: State, id: Str) -> CutListEntry {
  db.cut_list.get(id) else fail calls.not_found("That section has been removed.")
}

// A butcher goes by names alone, so each has to mean one thing.
fn check_names(db: State, id: Str, section: Section) {
  if in_order(db)
      .any(other => other.id != id and cuts.is_same_name(other.section.name, section.name)) {
    fail calls.invalid("You already have a section with that name.", field: "name")
  }

  for index, cut in section.cuts {
    if section.cuts[..index].any(earlier => cuts.is_same_name(earlier.name, cut.name)) {
      fail calls.invalid("“{cut.name}” is listed twice. Give each cut its own name.")
    }
  }
}
