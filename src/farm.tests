import test_tabs { css, wait }
import time
import server/scenarios { checkpoint }
import ./account
import ./cut_list
import ./helpers/accounts { id_of, invited, joined, rename_person, signed_in }
import ./helpers/inbox { Email, inbox_of, ready }
import ./helpers/scene { Scene, details }
import ./helpers/sections { edit_section, section_with }
import ./main { play }
import ./opening { check_not_past }
import ./people
import ./side { Details }
import ./sides

with scenarios

test "a farmer opens a side, and only its two customers get it" with test_tabs {
  play(() => {
    (here, cy) = (Scene(), joined("cy"))
    expect cy.open_tab("/").is_visible("You don't have a side yet")
    tab = here.farmer.open_tab("/")
    tab.click("Open a side")
    tab.type("Name of the side", "Heifer 7")
    tab.type("First customer", "cy")
    tab.press("enter")
    tab.type("Second customer", "bo")
    tab.press("enter")
    tab.type("Butcher date", "2027-02-27")
    tab.click("Open this side")
    expect tab.is_visible("That date has already passed.")
    tab.type("Butcher date", "2027-03-01")
    tab.click("Open this side")

    expect cy.send(Server.sides.list()).map(it => it.my_seat) == [some(:first)]
    expect here.ann.open_tab("/").texts(css(".side-card h2")) == ["Steer 1"]
    expect here.bo.open_tab("/").texts(css(".side-card .muted"))
      == ["Shared with cy · To be cut Mar 1, 2027", "Shared with ann · To be cut Mar 15, 2027"]
  })
}

test "typing Di's address doesn't choose Heidi" with test_tabs {
  play(() => {
    (here, _, _) = (Scene(), joined("heidi"), joined("di"))
    tab = here.farmer.open_tab("/sides/new")
    tab.type("First customer", "di@example.com")
    tab.press("enter")
    expect not tab.value("First customer").contains("heidi")
  })
}

test "a side goes to the person whose address was typed, whoever else resembles them"
    with test_tabs {
  set_time_limit(2m)
  play(() => {
    here = Scene()
    (rival, rival_name) = each(
      ("heidi", "Heidi"),
      ("a.di", "di"),
      ("mal", "di@example.com"),
      ("mal", "di (di@example.com) {"_".repeat(70)}"),
    )

    order = each([rival, "di"], ["di", rival])
    clients = Map.of(order, name => (Text(name), joined(name)))
    rename_person(clients[rival], account.UserName(rival_name))

    for wanted in order {
      tab = here.farmer.open_tab("/sides/new")
      tab.type("Name of the side", "For {wanted}")
      tab.type("Butcher date", "2027-03-15")
      for (field, name) in [("First customer", wanted), ("Second customer", "bo")] {
        tab.type(field, "{name}@Example.com")
        tab.press("enter")

        // However narrow the field is, it shows the address before anything that they chose.
        expect tab.value(field).starts_with("{name}@example.com ")
      }

      tab.click("Open this side")
      expect clients[wanted].send(Server.sides.list()).map(it => it.details.title)
        == ["For {wanted}"]
    }
  })
}

test "a side needs a cut list, and two different people who can sign in" {
  play(() => {
    (farmer, (_, ann_id), (_, bo_id)) = (signed_in("admin"), invited("ann"), invited("bo"))
    steer = details("Steer 1")
    expect farmer.send(Server.farm.open_side(steer, ann_id, bo_id)) fails e
      and e.message == "Add some sections to your cut list first."
    farmer.send(Server.cut_list.load_standard())
    expect farmer.send(Server.farm.open_side(steer, ann_id, ann_id)) fails e
      and e.message == "Choose two different customers."
    farmer.send(Server.people.set_disabled(bo_id, true))
    for missing_id in [bo_id, "nobody"] {
      expect farmer.send(Server.farm.open_side(steer, ann_id, missing_id)) fails e
        and e.message == "That account has been removed or disabled."
    }
  })
}

test "an invitation can't be deleted once its person has a side" {
  play(() => {
    here = Scene()
    here.farmer.send(Server.people.invite("cy", "cy@example.com", :customer))
    cy_id = id_of(here.farmer, "cy")
    _ = here.farmer.send(Server.farm.open_side(details("Steer 2"), here.ann_id, cy_id))
    expect here.farmer.send(Server.people.withdraw(cy_id)) fails e
      and e.message.contains("They share a side")
  })
}

test "a side is overdue from the day after its butcher date" with test_tabs {
  play(() => {
    here = Scene()
    _ = here.farmer.send(
      Server.farm.open_side(details("Steer 2", "2027-03-01"), here.bo_id, here.ann_id)
    )
    tab = here.farmer.open_tab("/")
    expect tab.texts(css("tbody td:nth-child(3)")) == ["Mar 1, 2027", "Mar 15, 2027"]
    tab.close()
    wait(24h)
    expect here.farmer.open_tab("/").texts(css("tbody td")) == [
      "Steer 2", "bo and ann", "Mar 1, 2027 (overdue)", "0 of 3 settled", "Being ranked",
      "Steer 1", "ann and bo", "Mar 15, 2027", "0 of 3 settled", "Being ranked",
    ]
  })
}

// ## Changing a side

test "a farmer moves the butcher date, and the approvals stand" with test_tabs {
  play(() => {
    here = Scene()
    here.reach_agreement()
    tab = here.farmer.open_tab(here.address())
    tab.click("Manage")
    tab.click("Edit details")
    tab.type("Butcher date", "2027-02-01")
    tab.click("Save")
    expect tab.is_visible("That date has already passed.")
    tab.type("Butcher date", "2027-04-02")
    tab.click("Save")
    expect tab.is_visible("Apr 2, 2027") and here.approvers() == ["ann", "bo"]
  })
}

test "an overdue side can be renamed and lose its butcher, but can't move to a day that's passed"
    with test_tabs {
  play(() => {
    here = Scene.three_sections_agreed().run_by_fay()
    wait(384h)  // until March 17
    (since, renamed) = (checkpoint(), Details { ..details("Ox"), butcher: "" })
    here.set_details(renamed)
    wait(1h)
    expect here.sheet().side.details == renamed and here.approvers() == ["ann", "bo"]
    news: Text = "The farm changed this side's name, butcher or date. {ready}"
    for name in ["ann", "admin"] {
      expect inbox_of(name, since) == [Email { title: "Ox", paragraphs: [news] }]
    }

    expect inbox_of("fay", since).is_empty()
    tab = here.farmer.open_tab(here.address())
    expect tab.has_text(css("hgroup"), "Mar 15, 2027 (overdue)")
    tab.click("Butcher's sheet")
    expect tab.texts(css(".facts dt"))
      == ["To be cut", "Divide evenly between", "Approved by ann", "Approved by bo"]
    expect here.set_details(Details { ..details("Ox", "2027-03-14"), butcher: "" }) fails e
      and e.message == "That date has already passed."
  })
}

test "a side keeps its cut list until the farmer updates it, which clears the approvals"
    with test_tabs {
  play(() => {
    here = Scene()
    here.reach_agreement()
    expect not here.farmer.send(Server.farm.has_newer_cut_list(here.side_id))
    agreed = here.sheet()

    // This renames the ground beef that they had agreed on, and nobody has accepted jerky.
    edit_section(here.farmer, "Round", it => {
      it = section_with("Round", ["Steaks", "Roast", "Jerky"])
    })

    expect here.sheet() == agreed

    tab = here.farmer.open_tab(here.address())
    tab.click("Use the newer cut list")
    tab.click("Update")
    expect tab.texts(css(".cut")) == ["Roast", "Steaks", "Waiting for bo's ranking"]
    expect here.sheet().lines[2].rankings.first == ["Steaks", "Roast"]
    expect here.approvers().is_empty() and not tab.is_visible("Use the newer cut list")
  })
}

test "a farmer removes a side, but not if it's been approved since they looked" with test_tabs {
  play(() => {
    here = Scene()
    here.rank_everything()
    outdated = here.removal_call()
    here.approve(here.ann)
    expect here.farmer.send(outdated) fails e and e.code == "changed_elsewhere"

    tab = here.farmer.open_tab(here.address())
    tab.click("Manage")
    tab.click("Remove this side")
    tab.click("Remove")
    expect tab.is_visible("No sides yet")
    expect here.ann.open_tab(here.address())
      .is_visible("That side has been removed, or isn't yours.")
  })
}

test "a farmer can't change or remove a locked side" {
  play(() => {
    here = Scene()
    here.reach_agreement()
    here.lock()
    for call in [here.update_call(), here.removal_call()] {
      expect here.farmer.send(call) fails e and e.message.contains("locked for the butcher")
    }

    expect here.set_details(details("Ox")) fails e and e.message.contains("locked for the butcher")
  })
}

test "open sides are listed soonest first, and then locked ones, latest first" {
  play(() => {
    here = Scene()
    for day in ["2027-03-05", "2027-03-20", "2027-03-10"] {
      opening = Server.farm.open_side(details("Ox", day), here.ann_id, here.bo_id)
      other = Scene { ..here, side_id: here.farmer.send(opening) }
      if day == "2027-03-10" { continue }
      other.reach_agreement()
      other.lock()
    }

    listed = here.ann.send(Server.sides.list())
    expect listed.map(side => Int(side.details.butcher_date.day)) == [10, 15, 20, 5]
  })
}

test "a day hasn't passed while it's still that evening on a farm west of Greenwich" {
  today = details("Ox", "2027-03-01").butcher_date
  midnight = time.parse("2027-03-02T00:00:00Z") else panic("not a time")
  check_not_past(today, midnight + 8h)
  expect check_not_past(today, midnight + 12h) fails _
}
