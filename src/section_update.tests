// Giving a side the farm's current cut list.
import calls { Edit, Seen }
import test_tabs { css }
import server/scenarios { TestClient }
import ../share/cuts { Section }
import ./cut_list { ListedSection }
import ./main { play }
import ./people { invited }
import ./scene { Scene }

with scenarios

fn listed(farmer: TestClient, name: Str) -> ListedSection {
  farmer.send(Server.cut_list.sections()).first_where(it => it.section.name == name)
    else panic("no such section")
}

fn edit_section(farmer: TestClient, name: Str, make_edit: fn(edit Section)) {
  was = listed(farmer, name)
  var section = copy was.section
  make_edit(edit section)
  _ = farmer.send(Server.cut_list.update(was.id, Edit.of(was.section, section)))
}

test "an update is refused if another farmer removes a section while it's being confirmed"
    with test_tabs {
  play(() => {
    (here, (gus, _)) = (Scene.standard(), invited("gus", :farmer))
    for customer in [here.ann, here.bo] { here.approve(customer) }
    edit_section(here.farmer, "Chuck", it => { it.cuts[0].name = "Pot roasts" })
    tab = here.farmer.open_tab(here.address())
    tab.click("Use the newer cut list")
    gus.send(Server.cut_list.remove(Seen.of(listed(gus, "Rib"))))
    tab.click("Update")
    expect here.sheet().lines.size == 9 and here.approvers() == ["ann", "bo"]
    expect tab.has_text(css("body"), "has changed since")

    tab.click("Use the newer cut list")
    tab.click("Update")
    expect here.sheet().lines.size == 8 and here.approvers().is_empty()
    rankings = here.sheet().lines[0].rankings
    for ranking in [rankings.first, rankings.second] {
      expect ranking == ["Chuck steaks", "Stew meat", "Ground beef"]
    }
  })
}
