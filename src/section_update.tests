// Giving a side the farm's current cut list.
import calls { Edit, Seen }
import test_tabs { css }
import server/scenarios { TestClient }
import ../share/cuts { Section }
import ./conversation
import ./cut_list { ListedSection, section_with }
import ./main { play }
import ./people { invited }
import ./scene { Scene }

with scenarios

fn listed(farmer: TestClient, name: Str) -> ListedSection {
  farmer.send(Server.cut_list.sections()).first_where(it => it.section.name == name)
    else panic("no such section")
}

fn edit_section(farmer: TestClient, name: Str, make_edit: fn(edit Section)) {
  was = listed(farmer, name)
  var section = copy was.section
  make_edit(edit section)
  _ = farmer.send(Server.cut_list.update(was.id, Edit.of(was.section, section)))
}

test "an update is refused if another farmer removes a section while it's being confirmed"
    with test_tabs {
  play(() => {
    (here, (gus, _)) = (Scene.standard(), invited("gus", :farmer))
    for customer in [here.ann, here.bo] { here.approve(customer) }
    edit_section(here.farmer, "Chuck", it => { it.cuts[0].name = "Pot roasts" })
    tab = here.farmer.open_tab(here.address())
    tab.click("Use the newer cut list")
    gus.send(Server.cut_list.remove(Seen.of(listed(gus, "Rib"))))
    tab.click("Update")
    expect here.sheet().lines.size == 9 and here.approvers() == ["ann", "bo"]
    expect tab.has_text(css("body"), "has changed since")

    tab.click("Use the newer cut list")
    tab.click("Update")
    expect here.sheet().lines.size == 8 and here.approvers().is_empty()
    rankings = here.sheet().lines[0].rankings
    for ranking in [rankings.first, rankings.second] {
      expect ranking == ["Chuck steaks", "Stew meat", "Ground beef"]
    }
  })
}

type Meddling =
  | adds_section
  | removes_section
  | moves_section
  | drops_cut
  | changes_instructions
  | reranks
  | approves
  | withdraws
  | writes

fn meddle(here: Scene, meddling: Meddling) {
  (farmer, rib) = (here.farmer, listed(here.farmer, "Rib"))
  match meddling {
    :adds_section => _ = farmer.send(Server.cut_list.add(section_with("Neck", ["Stew"])))
    :removes_section => farmer.send(Server.cut_list.remove(Seen.of(rib)))
    :moves_section => farmer.send(Server.cut_list.move(rib.id, none))
    :drops_cut => edit_section(farmer, "Rib", it => it.cuts.truncate(1))
    :changes_instructions => edit_section(farmer, "Rib", it => { it.cuts[0].instructions = "Thin" })
    :reranks => here.rank(here.bo, "Round", ["Ground", "Roast"])
    :approves => here.approve(here.bo)
    :withdraws => here.withdraw(here.ann)
    :writes => here.bo.send(Server.conversation.write(here.side_id, "Thanks!"))
  }
}

test "whatever happens meanwhile, an update does what it would have done at once, or nothing" {
  set_time_limit(2m)
  play(() => {
    (here, meddling) = (Scene(), each(Meddling.all))
    here.rank_everything()
    if meddling is :withdraws or each(false, true) { here.approve(here.ann) }
    edit_section(here.farmer, "Round", it => _ = it.cuts.remove(1))
    update = here.update_call()
    meddle(here, meddling)

    before = here.sheet()
    status = here.farmer.post_call(update).status()
    if meddling is :writes {
      expect status == 200 and here.sheet().lines[2].rankings.first == ["Steaks", "Ground"]
    } else {
      expect status == 400 and here.sheet() == before
    }
  })
}
