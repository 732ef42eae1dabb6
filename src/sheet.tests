// What the page shows of a sheet as its customers rank.
import calls { Edit }
import test_tabs { BrowserTab, css, role, wait }
import server/scenarios { TestClient }
import ./conversation
import ./cut_list
import ./helpers/accounts { rename_person }
import ./helpers/scene { Scene }
import ./helpers/screens { first_section, is_on_first_screen, open_on_phone, stage_badge }
import ./helpers/sections { section_with }
import ./main { play }

with scenarios, test_tabs

test "each customer sees the other's ranking, a dispute, and the cut that settles it" {
  play(() => {
    here = Scene()
    (ann, bo) = (here.ann.open_tab(here.address()), here.bo.open_tab(here.address()))
    ann.click("Accept Roast for Chuck")
    ann.click("Accept Steaks for Rib")
    wait(2s)
    bo.click("Accept Ground for Chuck")
    expect bo.texts(css(".their-cut")) == ["Roast", "Steaks"]
    expect bo.texts(css(".result")) == [
      "No common choice. One of you needs to accept a cut from the other's list.",
      "Waiting for your ranking",
      "Not ranked yet",
    ]

    bo.click("Accept Roast for Chuck")
    wait(2s)
    expect ann.texts(css(".result"))
      == ["Roast: your 1st and bo's 2nd choice.", "Waiting for bo's ranking", "Not ranked yet"]
    expect ann.texts(css(".theirs li:has(.badge) .their-cut")) == ["Roast"]
  })
}

test "a customer reorders their cuts, and drops one" {
  play(() => {
    here = Scene()
    here.rank(here.ann, "Chuck", ["Steaks", "Roast", "Ground"])
    here.rank(here.bo, "Chuck", ["Steaks", "Roast"])
    tab = here.ann.open_tab(here.address())
    tab.click("Move Steaks for Chuck")
    tab.press("down")
    tab.press("enter")
    tab.click("Drop Ground for Chuck")
    expect here.sheet().lines[0].rankings.first == ["Roast", "Steaks"]
    expect tab.texts(css(".mine li .place, .mine li b")) == ["1st", "Roast", "2nd", "Steaks"]
    expect tab.is_visible("Roast: your 1st and bo's 2nd choice. A tie, and your turn.")
  })
}

test "quick clicks on a bad network are all saved, once each and in order" {
  play(() => {
    here = Scene()
    tab = here.ann.open_tab(here.address())
    tab.set_network(each(:lost_reply(1), :lost_request(1), :late_request(2s)))
    for cut in ["Ground", "Steaks", "Roast"] { tab.click("Accept {cut} for Chuck") }
    wait(45s)
    expect here.sheet().lines[0].rankings.first == ["Ground", "Steaks", "Roast"]
    expect here.sheet().revision == 4
  })
}

test "the sheet shows each cut, where each customer ranked it, and who won each tie" {
  play(() => {
    here = Scene()
    here.rank_everything()
    tab = here.bo.open_tab(here.address())
    expect tab.texts(css("th")) == ["Section", "Cut", "ann", "You"]
    expect tab.texts(css("td:nth-child(2) .cell > *"))
      == ["Roast", "3 lb each", "Steaks", "1 in thick", "Ground", "1 lb packs"]
    expect tab.texts(css("td:nth-child(3) .cell > *"))
      == ["1st choice", "Won the tie", "2nd choice", "3rd choice"]
    expect tab.texts(css("td:nth-child(4) .cell > *"))
      == ["2nd choice", "1st choice", "Won the tie", "1st choice"]
  })
}

test "an unfinished sheet says what it's waiting for, and offers no approval" {
  play(() => {
    here = Scene()
    here.rank_everything()
    here.rank(here.bo, "Rib", [])
    expect here.bo.open_tab("/").is_visible("You have 1 section left to rank.")
    tab = here.ann.open_tab(here.address())
    expect tab.is_visible("Waiting for bo to finish ranking.")
    tab.click("Drop Ground for Round")
    tab.click("Review the sheet")
    expect tab.texts(css(".cut")) == ["Roast", "Waiting for bo's ranking", "No common choice"]
    expect tab.texts(css(".approvals small")) == ["Not approved", "1 section to rank"]
    expect tab.is_visible("No common choice for Round.")
      and not tab.is_visible("Approve this sheet")

    overview = here.farmer.open_tab("/")
    expect overview.is_visible("1 of 3 settled")
      and overview.texts(css(".stats dd")) == ["0", "1", "0", "0"]
  })
}

test "a customer approves, withdraws, and is asked before a change clears an approval" {
  play(() => {
    here = Scene()
    here.rank_everything()
    here.approve(here.bo)
    expect here.bo.open_tab("/").is_visible("Waiting for ann to approve.")
    tab = here.ann.open_tab(here.address())
    tab.click("Approve this sheet")
    expect here.approvers() == ["ann", "bo"] and tab.is_visible("Approved by both")
    tab.click("Withdraw approval")
    expect tab.is_visible("The sheet is ready for your approval.")

    tab.click("Rank your cuts")
    tab.click("Accept Steaks for Chuck")
    tab.click("Cancel")
    expect here.approvers() == ["bo"]
    tab.click("Accept Steaks for Chuck")
    tab.click("Change it")
    expect here.approvers().is_empty()
  })
}

test "Approve is refused once if the sheet has changed under the reader" {
  play(() => {
    here = Scene()
    here.rank_everything()
    tab = here.ann.open_tab(here.address())
    here.rank(here.bo, "Round", ["Roast"])
    wait(2s)
    tab.click("Approve this sheet")
    expect tab.has_text(css("body"), "has changed since") and here.approvers().is_empty()
    tab.click("Approve this sheet")
    expect here.approvers() == ["ann"]
  })
}

test "a slow approval that's overtaken by a change is refused, and says why" {
  play(() => {
    here = Scene()
    here.rank_everything()
    tab = here.ann.open_tab(here.address())
    tab.set_network(:late_request(2s))
    tab.click("Approve this sheet")
    here.rank(here.bo, "Round", ["Roast"])
    wait(10s)
    expect tab.has_text(css("body"), "The sheet has changed since you saw it.")
    expect here.approvers().is_empty()
  })
}

test "the chart and the freezer totals follow the sheet" {
  play(() => {
    here = Scene()
    here.rank_everything()
    tab = here.ann.open_tab(here.address())
    expect tab.texts(css(".freezer dd")) == ["10 lb", "27.5 lb", "24 lb", "0 lb"]
    expect tab.texts(css(".steer .style-steaks")) == ["Rib"]
    expect tab.texts(css(".steer .style-ground")) == ["Round"]

    // With no tie over the chuck, the rib's tie is the first, and gives Ann her roast.
    here.rank(here.bo, "Chuck", ["Roast"])
    here.rank(here.ann, "Round", ["Steaks"])
    wait(2s)
    expect tab.texts(css(".freezer dd")) == ["0 lb", "37.5 lb", "0 lb", "0 lb"]
    expect tab.texts(css(".steer .style-roasts")) == ["Chuck", "Rib"]
    expect tab.texts(css(".steer .disputed")) == ["Round"]
  })
}

test "a part of the chart with two sections waits for both, and then shows the heavier" {
  play(() => {
    here = Scene()
    flat_iron = Section { ..section_with("Flat iron", ["Steaks"]), region: :chuck }
    _ = here.farmer.send(Server.cut_list.add(flat_iron))
    here.update_sections()
    here.rank_everything()
    tab = here.ann.open_tab(here.address())
    expect tab.texts(css(".steer .open")) == ["Chuck"]

    here.rank(here.ann, "Flat iron", ["Steaks"])
    here.rank(here.bo, "Flat iron", ["Steaks"])
    wait(2s)
    expect tab.texts(css(".steer .style-roasts")) == ["Chuck"]
  })
}

// ## On a phone

test "on a phone, the stage, the tabs and the first section show without scrolling" {
  play(() => {
    here = Scene.standard()
    tab = open_on_phone(here.ann, here)
    expect tab.texts(stage_badge) == ["Awaiting approval"] and tab.count(role(:tab)) == 3
    expect tab.texts(css("tbody tr:first-child td"))[0] == "Chuck"
    expect tab.texts(css(".cut"))[0] == "Chuck roasts"
    for target in [stage_badge, role(:tab), first_section] {
      expect is_on_first_screen(tab, target)
    }

    for part in [".steer", ".freezer", ".approvals"] {
      expect tab.bounding_box(css(part)).y > tab.bounding_box(first_section).y
    }
  })
}

type Situation = unranked | all_disputed | approving | all_changed | approved | locked | paid_up

// Leaves a newer cut list too, which gives the farmer one more button.
fn bring_about(here: Scene, situation: Situation) {
  if situation is :all_changed | :approved | :locked | :paid_up { here.approve_both() }

  for line in here.sheet().lines {
    (name, offered) = (line.section.name, line.rankings.first)
    if situation is :unranked { here.rank(here.bo, name, []) }
    if situation is :all_disputed { here.rank(here.ann, name, [offered[0]]) }
    if situation is :all_disputed | :all_changed { here.rank(here.bo, name, [offered[1]]) }
  }

  if situation is :locked | :paid_up { here.lock() }
  if situation is :paid_up and here.sheet().prices is not none {
    here.weigh(400)
    for seat in seats.Seat.all { here.pay(seat, 1_111.25) }
  }

  _ = here.farmer.send(Server.cut_list.add(section_with("Neck", ["Stew"])))
}

test "on a phone, the first section shows for each reader, however the side stands" {
  set_time_limit(2m)
  play(() => {
    here = if each(false, true) { Scene.standard_priced() } else { Scene.standard() }
    here.set_details(scene.details("Red Angus steer 114, from the north pasture"))
    rename_person(here.ann, "Annabel Fitzgerald-Moreno")
    rename_person(here.bo, "Bo and Margaret Vanderheyden")
    here.bo.send(Server.conversation.write(here.side_id, "Hi"))
    bring_about(here, each(Situation.all))
    for reader in [here.ann, here.farmer] {
      tab = open_on_phone(reader, here)
      for target in [stage_badge, role(:tab), first_section] {
        expect is_on_first_screen(tab, target)
      }

      tab.close()
    }
  })
}
