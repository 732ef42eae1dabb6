import calls { Edit, Seen }
import sim
import tasks
import test_tabs { css, wait }
import server/scenarios { kill, start }
import ../share/billing { Prices }
import ../share/cuts { Name, Note }
import ./account { UserName }
import ./conversation
import ./cut_list
import ./farm
import ./helpers/accounts { rename_person }
import ./helpers/scene { Scene, usual_prices }
import ./helpers/sections { edit_section, section_with }
import ./main { play }
import ./side { Details }

with scenarios

test "the farmer reads the final sheet, and locks it before printing" with test_tabs {
  play(() => {
    here = Scene()
    here.reach_agreement()
    tab = here.farmer.open_tab("/")
    tab.click("Steer 1")
    tab.click("Butcher's sheet")
    expect tab.texts(css("td")).chunks(3).map(row => row.join(" | "))
      == ["Chuck | Roast | 3 lb each", "Rib | Steaks | 1 in thick", "Round | Ground | 1 lb packs"]
    expect tab.texts(css(".facts dd"))[..3] == ["Hill Meats", "Mar 15, 2027", "ann and bo"]
    expect tab.has_text(css(".paper"), "Not locked") and not tab.is_visible("Print")

    tab.click("Lock for the butcher")
    tab.click("Lock it")
    expect tab.is_visible("Print") and not tab.has_text(css(".paper"), "Not locked")
  })
}

const no_changes = "After that nobody can change it, not even you."
const no_bill = "This side has no prices. Once it's locked, it can never be billed here."

test "the question before a lock warns of a side without prices, until it's given some"
    with test_tabs {
  play(() => {
    here = Scene()
    here.reach_agreement()
    tab = here.farmer.open_tab("{here.address()}/butcher")
    tab.click("Lock for the butcher")
    expect tab.is_visible("{no_changes} {no_bill}")
    tab.click("Cancel")
    expect here.sheet().side.stage is :approved

    here.set_prices(usual_prices)
    here.approve_both()
    tab.reload()
    tab.click("Lock for the butcher")
    expect tab.is_visible(no_changes) and not tab.screen().contains("no prices")
    tab.click("Cancel")

    unpriced = here.with_another_side("Steer 2", none)
    unpriced.approve_both()
    tab.visit("{unpriced.address()}/butcher")
    tab.click("Lock for the butcher")
    expect tab.is_visible("{no_changes} {no_bill}")
    tab.click("Lock it")
    expect unpriced.sheet().side.stage is :locked
  })
}

test "on a phone, the question's heading doesn't run into its warning" with test_tabs {
  play(() => {
    here = Scene()
    here.reach_agreement()
    tab = here.farmer.open_tab("{here.address()}/butcher")
    tab.resize(390, 800)
    tab.click("Lock for the butcher")
    [heading, warning] = tab.bounding_boxes(css(".confirm :is(h2, p)")) else panic("no question")
    expect heading.y + heading.height <= warning.y
  })
}

type Pricing = not_at_all | before_reading | while_reading | while_confirming

test "whenever it's priced, a side that gets locked can be billed just if there was no warning"
    with test_tabs {
  play(() => {
    (here, pricing) = (Scene(), each(Pricing.all))
    here.reach_agreement()
    prices = if each(true, false) { usual_prices } else { Prices { beef: 0, cutting: 0, fee: 0 } }
    if pricing is :before_reading { price_and_approve(here, prices) }
    tab = here.farmer.open_tab("{here.address()}/butcher")
    if pricing is :while_reading {
      price_and_approve(here, prices)

      // The first try after a sheet changes on the screen is always stopped.
      for button in ["Lock for the butcher", "Lock it"] { tab.click(button) }
      expect here.sheet().side.stage is :approved
    }

    tab.click("Lock for the butcher")
    was_warned = tab.screen().contains(no_bill)
    if pricing is :while_confirming {
      tab.set_network(:late_request(3s))
      tab.click("Lock it")
      price_and_approve(here, prices)
      wait(10s)
      expect here.sheet().side.stage is :approved
    } else {
      tab.click("Lock it")
      expect here.sheet().side.stage is :locked
      can_be_billed = here.farmer.post_call(here.weighing_call(400)).status() == 200
      expect was_warned == (not can_be_billed)
    }
  })
}

fn price_and_approve(here: Scene, prices: Prices) {
  here.set_prices(prices)
  here.approve_both()
  wait(2s)
}

test "there's no final sheet, and no locking, with only one approval" {
  play(() => {
    here = Scene()
    here.rank_everything()
    here.approve(if each(true, false) { here.ann } else { here.bo })
    expect here.farmer.send(Server.farm.butcher_sheet(here.side_id)) fails e
      and e.message == "There's no final sheet until both customers approve."
    expect here.lock() fails e and e.message == "Both customers have to approve the sheet first."
  })
}

test "a final sheet leaves the farmer's screen when a customer changes their mind" with test_tabs {
  play(() => {
    here = Scene()
    here.reach_agreement()
    tab = here.farmer.open_tab("{here.address()}/butcher")
    here.rank(here.bo, "Round", ["Roast"])
    wait(2s)
    expect tab.is_visible("There's no final sheet until both customers approve.")
    expect tab.count(css("td")) == 0
  })
}

test "only a farmer locks a sheet, and only the one that they saw" {
  play(() => {
    here = Scene()
    here.reach_agreement()
    locking = here.lock_call()
    expect here.ann.send(locking) fails e and e.kind is :forbidden
    here.rank(here.bo, "Round", ["Roast"])
    here.approve_both()
    expect here.farmer.send(locking) fails e and e.message.contains("has changed since you saw it")
  })
}

test "a customer can read a locked sheet, but can't change it" with test_tabs {
  play(() => {
    here = Scene()
    here.reach_agreement()
    here.lock()
    tab = here.bo.open_tab("{here.address()}?show=ranking")
    expect tab.texts(css(".cut")) == ["Roast", "Steaks", "Ground"]
    expect not tab.is_visible("Rank your cuts") and not tab.is_visible("Withdraw approval")

    for call in [here.ranking_call(here.bo, "Round", ["Roast"]), here.withdrawal_call(here.bo)] {
      expect here.bo.send(call) fails e and e.message.contains("locked for the butcher")
    }
  })
}

// Each seed runs the tasks in another order.
test "when a lock races a change of ranking, exactly one of them wins" (_seed: sim.Seed) {
  play(() => {
    here = Scene()
    here.reach_agreement()
    racers = [
      (copy here.farmer, here.lock_call()),
      (copy here.bo, here.ranking_call(here.bo, "Round", ["Roast"])),
    ]
    simulate(only: [], () => {
      statuses = tasks.map_index(2, i => racers[i].0.post_call(racers[i].1).status())
      stage = here.sheet().side.stage
      expect (statuses == [200, 400] and stage is :locked)
        or (statuses == [400, 200] and stage is :approving)
    })
  })
}

test "the longest sheet is shown whole, to its customers and to the butcher" with test_tabs {
  play(() => {
    here = Scene()
    for number in 4..=30 {
      _ = here.farmer.send(Server.cut_list.add(section_with("Part {number}", ["Roast"])))
    }

    here.update_sections()
    for line in here.sheet().lines {
      here.rank(here.ann, line.section.name, ["Roast"])
      here.rank(here.bo, line.section.name, ["Roast"])
    }

    here.approve_both()
    expect here.ann.open_tab(here.address()).count(css("td strong")) == 30
    expect here.farmer.open_tab("{here.address()}/butcher").count(css("td strong")) == 30
  })
}

test "the screens say who approved, and when" with test_tabs {
  play(() => {
    here = Scene()
    here.rank_everything()
    here.approve(here.bo)
    wait(3h)
    tab = here.farmer.open_tab(here.address())
    expect tab.texts(css(".approvals small")) == ["Not approved", "Approved 3 hours ago"]

    here.approve(here.ann)
    tab.visit("{here.address()}/butcher")
    expect tab.texts(css(".facts dt"))[3..] == ["Approved by ann", "Approved by bo"]
    facts = tab.texts(css(".facts dd"))
    expect facts[3].starts_with("Mar 1, 2027, 12:00") and facts[4].starts_with("Mar 1, 2027, 9:00")
  })
}

// ## What's locked is what was read

fn change_details(here: Scene, details: Details) -> Int {
  here.farmer.post_call(here.details_call(details)).status()
}

test "a lock is refused if the side's name and date have changed under the farmer" with test_tabs {
  play(() => {
    here = Scene()
    here.reach_agreement()
    tab = here.farmer.open_tab("{here.address()}/butcher")
    tab.click("Lock for the butcher")
    expect change_details(here, scene.details("Heifer 9", "2027-09-01")) == 200
    tab.click("Lock it")
    expect here.sheet().side.stage is :approved and tab.has_text(css("body"), "has changed since")
  })
}

test "a customer can't write on a locked sheet by changing their name" {
  play(() => {
    here = Scene()
    here.reach_agreement()
    here.lock()
    rename_person(here.bo, "bo, but all the steaks go to bo")
    expect here.farmer.send(Server.farm.butcher_sheet(here.side_id)).side.customers.second.name
      == "bo"
  })
}

test "a new name reaches a locked side's lists and tabs, but not the butcher's sheet"
    with test_tabs {
  play(() => {
    here = Scene.three_sections_agreed()
    here.weigh(400)
    here.lock()
    rename_person(here.ann, "Annette Park")
    for _ in 0..2 {
      tab = here.farmer.open_tab("/")
      tab.type(css("input[type=search]"), "Annette")
      wait(1s)
      expect tab.texts(css("tbody td"))[..2] == ["Steer 1", "Annette Park and bo"]
      tab.click("Steer 1")
      for name in ["Cutting sheet", "Messages", "Bill"] {
        tab.click(name)
        expect tab.has_text(css("hgroup"), "Shared by Annette Park and bo")
        expect not tab.screen().contains("ann")
      }

      expect tab.texts(css(".statement h2")) == ["Annette Park's half", "bo's half"]
      expect tab.has_text(css(".statement.first"), "$1,111.25 due")
      expect here.bo.open_tab("/").has_text(css(".side-card"), "Shared with Annette Park")

      tab.click("Butcher's sheet")
      for is_printing in [false, true] {
        tab.set_printing(is_printing)
        expect tab.texts(css(".facts dd"))[2] == "ann and bo"
        expect tab.texts(css(".facts dt"))[3..] == ["Approved by ann", "Approved by bo"]
        expect not tab.screen().contains("Annette")
      }

      kill()
      start([])
    }
  })
}

type Meddling = title | butcher | date | name | approval | ranking | sections | message

// Tries to change what the butcher's sheet says, and to leave it approved by both.
fn meddle(here: Scene, meddling: Meddling) {
  was = here.sheet().side.details
  match meddling {
    :title => _ = change_details(here, Details { ..was, title: "Heifer 9" })
    :butcher => _ = change_details(here, Details { ..was, butcher: "Dale Meats" })
    :date => _ = change_details(here, scene.details(was.title, "2027-09-01"))
    :name => rename_person(here.bo, "Bo Lee")
    :approval => _ = here.bo.post_call(here.withdrawal_call(here.bo))
    :ranking => _ = here.bo.post_call(here.ranking_call(here.bo, "Round", ["Roast"]))
    :sections => {
      here.farmer.send(Server.cut_list.move(here.sheet().lines[0].section_id, none))
      _ = here.farmer.post_call(here.update_call())
    }
    :message => here.bo.send(Server.conversation.write(here.side_id, "Thanks!"))
  }

  for customer in [here.ann, here.bo] { _ = customer.post_call(here.approval_call(customer)) }
}

type When = while_confirming | while_sending | once_locked

test "whatever anyone does, a locked sheet reads just as it did when the farmer chose to lock it"
    with test_tabs {
  set_time_limit(2m)
  play(() => {
    (here, meddling, when) = (Scene(), each(Meddling.all), each(When.all))
    here.reach_agreement()
    wait(5m)  // An approval that's given again then shows another time.
    tab = here.farmer.open_tab("{here.address()}/butcher")
    printed = css(".paper h1, .paper dt, .paper dd, .paper td")
    as_read = tab.texts(printed)

    tab.click("Lock for the butcher")
    if when is :while_sending { tab.set_network(:late_request(3s)) }
    if when != :while_confirming { tab.click("Lock it") }
    meddle(here, meddling)
    wait(10s)
    if when is :while_confirming { tab.click("Lock it") }

    is_locked = here.sheet().side.stage is :locked
    expect is_locked == (when is :once_locked or meddling is :message)
    if is_locked {
      expect here.farmer.open_tab(tab.address()).texts(printed) == as_read
    }
  })
}

// ## On paper

test "on paper, a link in one cut's instructions doesn't push the table off the page"
    with test_tabs {
  play(() => {
    here = Scene()
    edit_section(here.farmer, "Chuck", it => {
      it.cuts[1].instructions =
        "See https://www.example.com/butchery/guides/beef/rib_section_cutting_instructions_2027.pdf"
    })

    here.update_sections()
    here.reach_agreement()
    expect_to_fit_on_paper(here)
  })
}

type Printed = title | butcher | customer | section | cut | instructions

test "on paper, each text fits at its longest, and so do all of them at once" with test_tabs {
  set_time_limit(2m)
  play(() => {
    here = Scene()
    widened = each(Printed.all.map(one => List.filled(1, one)) + [Printed.all.map(it => it)])
    for printed in widened { widen(here, printed) }
    here.update_sections()
    for customer in [here.ann, here.bo] {
      for line in here.sheet().lines {
        here.rank(customer, line.section.name, [line.section.cuts[0].name])
      }
    }

    here.approve_both()
    expect_to_fit_on_paper(here)
  })
}

// Makes a text one word, which is as wide as its type allows.
fn widen(here: Scene, printed: Printed) {
  (name, note) = (Name("W".repeat(60)), Note("W".repeat(200)))
  (was, chuck) = (here.sheet().side.details, here.farmer.send(Server.cut_list.sections())[0])
  var details = copy was, section = copy chuck.section
  match printed {
    :title => details.title = name
    :butcher => details.butcher = note
    :customer => rename_person(here.bo, UserName("W".repeat(100)))
    :section => section.name = name
    :cut => section.cuts[0].name = name
    :instructions => section.cuts[0].instructions = note
  }

  here.set_details(details)
  _ = here.farmer.send(Server.cut_list.update(chuck.id, Edit.of(chuck.section, section)))
}

fn expect_to_fit_on_paper(here: Scene) {
  tab = here.farmer.open_tab("{here.address()}/butcher")
  tab.resize(718, 1_047)  // A4, inside its margins
  tab.set_printing(true)
  expect tab.count(css("td")) == 3 * here.sheet().lines.size
  expect not tab.overflows_horizontally(css("html, .paper, .paper div, td"))
}
