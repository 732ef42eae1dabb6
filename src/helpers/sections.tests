// The sections of the farm's cut list.
import calls { Edit, Seen }
import server/scenarios { TestClient }
import ../../share/cuts { Cut, Name, Section }
import ../cut_list { ListedSection }

pub fn section_with(name: Name, cut_names: [Name]) -> Section {
  Section {
    name,
    pounds: 20,
    cuts: List.filled_by(cut_names.size, id => Cut { id, name: cut_names[id] }),
  }
}

pub fn listed(farmer: TestClient, name: Str) -> ListedSection {
  farmer.send(Server.cut_list.sections()).first_where(it => it.section.name == name)
    else panic("no such section")
}

pub fn edit_section(farmer: TestClient, name: Str, make_edit: fn(edit Section)) {
  was = listed(farmer, name)
  var section = copy was.section
  make_edit(edit section)
  _ = farmer.send(Server.cut_list.update(was.id, Edit.of(was.section, section)))
}

pub fn rename_section(farmer: TestClient, was: Str, now: Name) {
  edit_section(farmer, was, it => { it.name = now })
}

pub fn remove_section(farmer: TestClient, name: Str) {
  farmer.send(Server.cut_list.remove(Seen.of(listed(farmer, name))))
}
