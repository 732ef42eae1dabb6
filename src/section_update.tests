// Giving a side the farm's current cut list.
import calls { Edit, Seen }
import test_tabs { BrowserTab, css, wait }
import server/scenarios { TestClient }
import ../share/cuts { Cut, Name, Note, Pounds, Section }
import ./conversation
import ./cut_list { ListedSection }
import ./helpers/accounts { invited }
import ./helpers/scene { Scene }
import ./helpers/sections { edit_section, listed, remove_section, section_with }
import ./main { play }
import ./sides

with scenarios

fn preview_on(tab: BrowserTab) -> List<Text> { tab.texts(css(".update-preview :is(h3, li, p)")) }

const same_order: Text = "The order of the sections stays the same."

test "an update is refused if another farmer removes a section while it's being confirmed"
    with test_tabs {
  play(() => {
    (here, (gus, _)) = (Scene.standard(), invited("gus", :farmer))
    here.approve_both()
    edit_section(here.farmer, "Chuck", it => { it.cuts[0].name = "Pot roasts" })
    tab = here.farmer.open_tab(here.address())
    tab.click("Use the newer cut list")
    cleared: List<Text> = ["Both approvals will be cleared: ann's and bo's."]
    chuck: List<Text> = [
      "Chuck",
      "Loses “Chuck roasts”.",
      "Gains “Pot roasts” (Roasts: 3 lb each).",
      "ann loses “Chuck roasts” from their ranking.",
      "bo loses “Chuck roasts” from their ranking.",
    ]

    expect preview_on(tab) == cleared + chuck + [same_order]
    remove_section(gus, "Rib")
    tab.click("Update")
    expect here.sheet().lines.size == 9 and here.approvers() == ["ann", "bo"]
    expect tab.has_text(css("body"), "has changed since")

    tab.click("Use the newer cut list")
    rib_cuts = "“Ribeye steaks”, “Bone-in rib steaks”, “Prime rib roasts”"
    rib: List<Text> = [
      "Rib",
      "Is removed, with {rib_cuts}.",
      "ann loses {rib_cuts} from their ranking.",
      "bo loses {rib_cuts} from their ranking.",
    ]

    expect preview_on(tab) == cleared + rib + chuck + [same_order]
    tab.click("Update")
    expect here.sheet().lines.size == 8 and here.approvers().is_empty()
    rankings = here.sheet().lines[0].rankings
    for ranking in [rankings.first, rankings.second] {
      expect ranking == ["Chuck steaks", "Stew meat", "Ground beef"]
    }
  })
}

test "a preview names each thing that's altered, and only the rankings and approval that go"
    with test_tabs {
  play(() => {
    here = Scene()
    here.rank_everything()
    here.approve(here.bo)
    edit_section(here.farmer, "Chuck", it => {
      (it.name, it.region, it.pounds, it.description) = ("Shoulder", :other, 60, "Rich.")
      it.cuts[1] = Cut { ..it.cuts[1], style: :other, instructions: "" }
      it.cuts.reverse()
    })

    edit_section(here.farmer, "Round", it => _ = it.cuts.remove(0))
    neck_id = here.farmer.send(Server.cut_list.add(section_with("Neck", ["Stew"])))
    here.farmer.send(Server.cut_list.move(listed(here.farmer, "Rib").id, none))
    here.farmer.send(Server.cut_list.move(neck_id, listed(here.farmer, "Round").id))

    (before, tab) = (here.sheet(), here.farmer.open_tab(here.address()))
    tab.click("Use the newer cut list")
    expect preview_on(tab) == [
      "bo's approval will be cleared.",
      "Chuck",
      "Its name changes from “Chuck” to “Shoulder”.",
      "Its place on the animal changes from “Chuck” to “Somewhere else”.",
      "Its weight changes from “55 lb” to “60 lb”.",
      "Its description changes from blank to “Rich.”.",
      "For “Roast”, the kind changes from “Roasts” to “Other cuts”.",
      "For “Roast”, the instruction changes from “3 lb each” to blank.",
      "The order of its cuts changes, to “Ground”, “Roast”, “Steaks”.",
      "Neck",
      "Is added, as section 2 of 4.",
      "Gains “Stew” (Steaks).",
      "Round",
      "Loses “Steaks”.",
      "ann loses “Steaks” from their ranking.",
      "The order of the sections changes, to “Shoulder”, “Neck”, “Round”, “Rib”.",
    ]

    tab.click("Cancel")
    expect here.sheet() == before and preview_on(tab).is_empty()
  })
}

test "a preview tells a section that's been typed in again from one that's only been edited"
    with test_tabs {
  play(() => {
    here = Scene()
    here.rank(here.bo, "Rib", ["Roast"])
    edit_section(here.farmer, "Chuck", it => { it.cuts[2].id = 9 })
    rib = listed(here.farmer, "Rib")
    remove_section(here.farmer, "Rib")
    _ = here.farmer.send(Server.cut_list.add(rib.section))

    tab = here.farmer.open_tab(here.address())
    tab.click("Use the newer cut list")
    expect preview_on(tab) == [
      "There are no approvals to clear.",
      "Rib",
      "Is removed, with “Steaks”, “Roast”.",
      "bo loses “Roast” from their ranking.",
      "Chuck",
      "Has been edited, but reads the same.",
      "Rib",
      "Is added, as section 3 of 3.",
      "Gains “Steaks” (Steaks: 1 in thick).",
      "Gains “Roast” (Roasts: 3 lb each).",
      same_order,
    ]
  })
}

test "an update is offered just while the cut list differs, and refused if that's empty"
    with test_tabs {
  play(() => {
    here = Scene.three_sections_agreed().run_by_fay()
    (before, tab) = (here.sheet(), here.farmer.open_tab(here.address()))
    for pounds in [Pounds(25), 20] {
      edit_section(here.farmer, "Rib", it => { it.pounds = pounds })
      wait(2s)
      expect tab.is_visible("Use the newer cut list") == (pounds == 25)
    }

    for name in ["Chuck", "Rib", "Round"] { remove_section(here.farmer, name) }
    wait(2s)
    tab.click("Use the newer cut list")
    expect tab.has_text(css("body"), "Add some sections to your cut list first.")
    expect here.sheet() == before and before.lines.size == 3 and here.approvers() == ["ann", "bo"]
  })
}

test "a cut with new capitals counts as renamed, and so leaves both rankings" {
  play(() => {
    here = Scene()
    here.rank_everything()
    edit_section(here.farmer, "Chuck", it => { it.cuts[1].name = "ROAST" })
    here.update_sections()
    rankings = here.sheet().lines[0].rankings
    expect rankings.first == ["Ground"] and rankings.second == ["Ground"]
  })
}

type Meddling =
  | adds_section
  | removes_section
  | moves_section
  | drops_cut
  | changes_instructions
  | reranks
  | approves
  | withdraws
  | writes

fn meddle(here: Scene, meddling: Meddling) {
  (farmer, rib) = (here.farmer, listed(here.farmer, "Rib"))
  match meddling {
    :adds_section => _ = farmer.send(Server.cut_list.add(section_with("Neck", ["Stew"])))
    :removes_section => remove_section(farmer, "Rib")
    :moves_section => farmer.send(Server.cut_list.move(rib.id, none))
    :drops_cut => edit_section(farmer, "Rib", it => it.cuts.truncate(1))
    :changes_instructions => edit_section(farmer, "Rib", it => { it.cuts[0].instructions = "Thin" })
    :reranks => here.rank(here.bo, "Round", ["Ground", "Roast"])
    :approves => here.approve(here.bo)
    :withdraws => here.withdraw(here.ann)
    :writes => here.bo.send(Server.conversation.write(here.side_id, "Thanks!"))
  }
}

test "whatever happens meanwhile, an update does what it would have done at once, or nothing" {
  set_time_limit(2m)
  play(() => {
    (here, meddling) = (Scene(), each(Meddling.all))
    here.rank_everything()
    if meddling is :withdraws or each(false, true) { here.approve(here.ann) }
    edit_section(here.farmer, "Round", it => _ = it.cuts.remove(1))
    update = here.update_call()
    meddle(here, meddling)

    before = here.sheet()
    status = here.farmer.post_call(update).status()
    if meddling is :writes {
      expect status == 200 and here.sheet().lines[2].rankings.first == ["Steaks", "Ground"]
    } else {
      expect status == 400 and here.sheet() == before
    }
  })
}

// Every text is at its longest, and of a character that JSON writes in six bytes.
fn largest_section(number: Int) -> Section {
  note = Note("\u{1}".repeat(200))
  offered = List.filled_by(8, id => Cut { id, name: longest_name(id), instructions: note })
  Section { name: longest_name(number), pounds: 1, description: note, cuts: offered }
}

fn longest_name(number: Int) -> Name { Name(number.zero_pad(2) + "\u{1}".repeat(58)) }

test "the largest side can be previewed and updated" with test_tabs {
  set_time_limit(2m)
  play(() => {
    here = Scene()
    for section in here.farmer.send(Server.cut_list.sections()) {
      here.farmer.send(Server.cut_list.remove(Seen.of(section)))
    }

    for number in 0..30 {
      _ = here.farmer.send(Server.cut_list.add(largest_section(number)))
    }

    here.update_sections()
    for line in here.sheet().lines {
      ranking = line.section.cuts.map(cut => Text(cut.name))
      for customer in [here.ann, here.bo] {
        customer.send(Server.sides.rank(here.side_id, line.section_id, [], ranking))
      }

      change = Edit.of(line.section, Section { ..line.section, pounds: 2 })
      _ = here.farmer.send(Server.cut_list.update(line.section_id, change))
    }

    tab = here.farmer.open_tab(here.address())
    tab.click("Use the newer cut list")
    expect tab.texts(css(".update-preview li"))
      == List.filled(30, "Its weight changes from “1 lb” to “2 lb”.")
    tab.click("Update")
    expect here.sheet().lines.all(line => line.section.pounds == 2 and line.outcome is :chosen(_))
  })
}
