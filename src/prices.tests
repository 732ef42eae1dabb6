// A side's prices, which its customers approve along with the cuts.
import calls { Seen }
import test_tabs { BrowserTab, css, wait }
import server/scenarios
import ../share/billing { Prices }
import ./helpers/scene { Scene, beef_at, usual_prices }
import ./main { play }
import ./sheet { Version }
import ./sides

with scenarios

test "setting or changing prices clears both approvals, and Messages gives the figures" {
  play(() => {
    here = Scene.standard()
    for prices in [usual_prices, beef_at(4.50), Prices { beef: 4.50, cutting: 1, fee: 1_000 }] {
      here.approve_both()
      here.set_prices(prices)
      expect here.approvers().is_empty() and here.sheet().prices == prices
    }

    expect here.history().filter(it => it.contains("$")) == [
      "fay set the prices at $4.25 a pound for beef, $1.15 a pound for cutting and $62.50 for slaughter, so the sheet needs a fresh look",
      "fay changed beef from $4.25 to $4.50 a pound, so the sheet needs a fresh look",
      "fay changed cutting from $1.15 to $1.00 a pound and the slaughter fee from $62.50 to $1,000.00, so the sheet needs a fresh look",
    ]
  })
}

test "saving the same prices changes nothing" {
  play(() => {
    here = Scene.standard_priced()
    here.approve(here.ann)
    before = (here.sheet(), here.history())
    here.set_prices(usual_prices)
    expect (here.sheet(), here.history()) == before
  })
}

test "a change of prices is refused if they've changed since, even if they were changed back" {
  play(() => {
    here = Scene.standard_priced()
    late = here.pricing_call(Prices { ..usual_prices, fee: 70 })
    for prices in [beef_at(4.50), usual_prices] {
      here.set_prices(prices)
      expect here.farmer.send(late) fails e and e.message.contains("The prices have changed")
      expect here.sheet().prices == prices
    }
  })
}

test "a ranking or an approval doesn't outdate a change of prices, but the lock refuses it" {
  play(() => {
    here = Scene.standard_priced()
    late = here.pricing_call(beef_at(4.50))
    here.rank(here.bo, "Rib", ["Ribeye steaks"])
    here.approve_both()
    here.farmer.send(late)
    here.approve_both()
    here.lock()
    expect here.set_prices(usual_prices) fails e and e.message.contains("locked for the butcher")
    expect here.sheet().prices == beef_at(4.50)
  })
}

test "a tab that's still on a release without prices can only approve a side that has none" {
  play(() => {
    unpriced = Scene.standard()
    priced = unpriced.with_another_side("Ox", usual_prices)
    for here in [unpriced, priced] {
      seen = Seen.of(Version { side_id: here.side_id, revision: here.sheet().revision })
      reply = here.ann.post_call(Server.sides.approve(seen, 0))
      expect reply.contains("Reload it before you approve.") == (here == priced)
    }

    expect unpriced.approvers() == ["ann"] and priced.approvers().is_empty()
  })
}

// ## On the page

const beef = "Beef ($ a pound)"
const cutting = "Cutting ($ a pound)"
const fee = "Slaughter fee ($)"
const notice = css(".change-notice p")
const same_cuts = "The cuts are the same as when you approved."

fn save_price(tab: BrowserTab, field: Str, figure: Str) {
  for target in ["Manage", "Change prices"] { tab.click(target) }
  tab.type(field, figure)
  tab.click("Save")
}

test "a side is opened with all three prices, or with none" with test_tabs {
  play(() => {
    here = Scene()
    tab = here.farmer.open_tab("/sides/new")
    for (field, name) in [("First customer", "ann"), ("Second customer", "bo")] {
      tab.type(field, name)
      tab.press("enter")
    }

    for (field, text) in [
      ("Name of the side", "Ox"),
      ("Butcher date", "2027-03-02"),
      (beef, "4.25"),
    ] {
      tab.type(field, text)
    }

    tab.click("Open this side")
    expect tab.is_visible("This is required.") and here.ann.send(Server.sides.list()).size == 1
    tab.type(cutting, "1.15")
    tab.type(fee, "62.5")
    tab.click("Open this side")
    opened = Scene { ..here, side_id: here.ann.send(Server.sides.list())[0].id }
    expect opened.sheet().prices == usual_prices
  })
}

test "an Approve that's held up while the prices go up and come back is refused" with test_tabs {
  play(() => {
    here = Scene.standard_priced()
    (ann, bo) = (here.ann.open_tab(here.address()), here.bo.open_tab(here.address()))
    fay = here.farmer.open_tab(here.address())
    expect ann.texts(css(".action-bar:has(button.primary) .prices")) == [
      "Prices: $4.25 a pound for beef, $1.15 a pound for cutting and $62.50 for slaughter. You each pay half, by hanging weight.",
    ]

    ann.click("Approve this sheet")
    save_price(fay, beef, "4.25")
    expect here.approvers() == ["ann"]

    bo.set_network(:late_request(8s))
    bo.click("Approve this sheet")
    save_price(fay, beef, "4.50")
    wait(2s)
    expect here.approvers().is_empty()
    expect ann.texts(notice) == ["The farm changed beef from $4.25 to $4.50 a pound.", same_cuts]

    save_price(fay, beef, "4.25")
    wait(20s)
    expect ann.texts(notice) == ["The prices are the same as when you approved.", same_cuts]
    expect bo.has_text(css("body"), "The sheet has changed since you saw it.")
    expect here.approvers().is_empty()
    expect here.lock() fails e and e.message == "Both customers have to approve the sheet first."
  })
}

test "a customer who approved a side without prices is shown the ones that it gets" with test_tabs {
  play(() => {
    here = Scene.standard()
    here.approve_both()
    (ann, fay) = (here.ann.open_tab(here.address()), here.farmer.open_tab(here.address()))
    expect ann.count(css(".prices")) == 0
    for target in ["Manage", "Set prices"] { fay.click(target) }
    for (field, figure) in [(beef, "50"), (cutting, "0"), (fee, "1,000")] {
      fay.type(field, figure)
    }

    fay.click("Save")
    wait(2s)
    expect ann.texts(notice) == [
      "There were no prices when you approved. They're now $50.00 a pound for beef, $0.00 a pound for cutting and $1,000.00 for slaughter.",
      same_cuts,
    ]
  })
}

test "a price that's out of range, or not in whole cents, is refused with its reason"
    with test_tabs {
  play(() => {
    here = Scene.standard_priced()
    tab = here.farmer.open_tab(here.address())
    before = here.sheet()
    (field, figure, reason) = each(
      (beef, "50.01", "Enter a price from $0 to $50 a pound."),
      (beef, "4.255", "Enter a plain number such as 1.50, with at most 2 decimal places."),
      (beef, "-1", "Enter a price from $0 to $50 a pound."),
      (cutting, "50.01", "Enter a price from $0 to $50 a pound."),
      (fee, "1,000.01", "Enter a fee from $0 to $1,000."),
      (fee, "", "This is required."),
    )

    save_price(tab, field, figure)
    expect tab.texts(css(".field-error")) == [reason] and here.sheet() == before
  })
}

test "Save is stopped if the prices change under the farmer, who is shown them" with test_tabs {
  play(() => {
    here = Scene.standard_priced()
    tab = here.farmer.open_tab(here.address())
    for target in ["Manage", "Change prices"] { tab.click(target) }
    tab.type(fee, "70")
    here.set_prices(beef_at(4.50))
    wait(2s)
    tab.click("Save")
    expect tab.has_text(css("dialog"), "has changed since") and here.sheet().prices == beef_at(4.50)
    expect tab.has_text(css("dialog"), "They're now $4.50 a pound for beef")

    tab.click("Save")
    expect here.sheet().prices == Prices { ..usual_prices, beef: 4.50, fee: 70 }
  })
}
