// What the Bill tab shows, and the lists of sides.
import calls { Edit }
import test_tabs { BrowserTab, css, role, wait }
import server/scenarios { TestClient, kill, start }
import ../share/billing { Amount, Prices }
import ../share/cuts { Name, Note }
import ./conversation
import ./helpers/accounts { rename_person }
import ./helpers/scene { Scene, usual_prices }
import ./helpers/screens { lines_of, open_bill }
import ./main { play }

with scenarios, test_tabs

test "a weighed side has an estimate, with nothing due, until it's locked" {
  play(() => {
    here = Scene.standard_priced()
    here.pay(:first, 200)
    here.pay(:second, 300)
    here.approve_both()
    here.weigh(372.5)
    (ann, fay) = (open_bill(here.ann, here), open_bill(here.farmer, here))
    charges: List<Text> = [
      "Hanging weight: 372.5 lb",
      "Beef, at $4.25 a pound: $1,583.13",
      "Cutting, at $1.15 a pound: $428.38",
      "Slaughter fee: $62.50",
      "Total: $2,074.01",
    ]
    expect ann.texts(css(".work h2")) == ["Estimate", "Your half"]
    expect ann.is_visible("Nothing is due until the farm locks the sheet.")
    expect lines_of(ann, ".charges") == charges
    expect lines_of(ann, ".statement")
      == ["Estimated share: $1,037.01", "Paid, less refunds: $200.00"]

    here.lock()
    wait(2s)
    anns: List<Text> = ["Share: $1,037.01", "Paid, less refunds: $200.00", "Balance: $837.01 due"]
    bos: List<Text> = ["Share: $1,037.00", "Paid, less refunds: $300.00", "Balance: $737.00 due"]
    expect lines_of(ann, ".work .card") == charges + anns
    expect lines_of(open_bill(here.bo, here), ".work .card") == charges + bos
    expect lines_of(fay, ".work .card") == charges + anns + bos
    expect fay.texts(css(".work h2")) == ["Charges", "ann's half", "bo's half"]

    fay.click("Butcher's sheet")
    expect fay.is_visible("Print") and not fay.screen().contains("$")
  })
}

test "each payment shows when it was recorded and by whom, newest first" {
  play(() => {
    here = Scene.standard_priced()
    here.farmer.send(here.payment_call(:second, 300, note: "Check 1041"))
    wait(3h)
    here.refund(:second, 12.50)
    cells = open_bill(here.bo, here).texts(css(".statement td"))
    expect cells.size == 6 and cells[0] == "Refund of $12.50" and cells[3] == "Payment of $300.00"
    expect cells[1].starts_with("Mar 1, 2027, 12:00") and cells[1].ends_with(", by fay")
    expect cells[4].starts_with("Mar 1, 2027, 9:00") and cells[5] == "Check 1041"
    expect open_bill(here.ann, here).is_visible("No payments yet.")
  })
}

test "the dearest side and the cheapest are split to the cent" {
  play(() => {
    dearest = Scene.standard(prices: Prices { beef: 50, cutting: 50, fee: 1_000 })
    dearest.weigh(1_000)
    expect lines_of(open_bill(dearest.farmer, dearest), ".statement")
        .count(it => it == "Estimated share: $50,500.00")
      == 2

    cheapest = dearest.with_another_side("Ox", Prices { beef: 0, cutting: 0, fee: 0.01 })
    cheapest.weigh(50)
    cheapest.approve_both()
    cheapest.lock()
    expect open_bill(cheapest.farmer, cheapest).texts(css(".statement .sum dd"))
      == ["$0.01 due", "Paid in full"]
  })
}

test "sides without prices work as they did, and only an unlocked one can be given prices" {
  play(() => {
    unlocked = Scene.standard()
    locked = unlocked.with_another_side("Ox", none)
    for here in [unlocked, locked] { here.approve_both() }
    locked.lock()
    kill()
    start([])
    for here in [unlocked, locked] {
      expect here.approvers() == ["ann", "bo"]
      for reader in [here.ann, here.farmer] {
        tab = open_bill(reader, here)
        expect not tab.texts(role(:tab)).has("Bill") and not tab.screen().contains("$")
      }

      expect here.weigh(400) fails e and e.message.contains("This side has no prices")
      expect here.pay(:first, 200) fails e and e.message.contains("This side has no prices")
    }

    expect locked.set_prices(usual_prices) fails e and e.message.contains("locked for the butcher")
    unlocked.set_prices(usual_prices)
    expect unlocked.approvers().is_empty()
    unlocked.weigh(400)
    unlocked.pay(:first, 200)
    expect open_bill(unlocked.ann, unlocked).is_visible("Estimate")
  })
}

// ## The lists

const in_all = css(".in-all dd")
const bill_cells = css(".bill-cell div")

test "the lists have no balances until there's a bill, and then a customer's has just their own" {
  play(() => {
    here = Scene.standard_priced()
    here.pay(:first, 200)
    here.approve_both()
    is_weighed_first = each(true, false)
    if is_weighed_first { here.weigh(400) } else { here.lock() }
    tabs = [here.ann, here.bo, here.farmer].map(reader => reader.open_tab("/"))
    expect not tabs.any(tab => tab.screen().contains("$") or tab.screen().contains("Bill"))

    if is_weighed_first { here.lock() } else { here.weigh(400) }
    wait(2s)
    expect tabs[0].texts(css(".balance")) == ["$911.25 due"]
    expect tabs[1].texts(css(".balance")) == ["$1,111.25 due"]
    expect tabs[2].texts(bill_cells) == ["$2,022.50 due"]
  })
}

test "the farmer's list never sets a refund against what's due, on one side or across them" {
  play(() => {
    here = Scene.standard_billed()
    tab = here.farmer.open_tab("/")
    expect tab.texts(bill_cells) == ["$1,574.01 due"]
      and tab.texts(in_all) == ["$1,574.01", "$0.00"]

    here.pay(:first, 837.01)
    here.weigh(327.5)
    wait(2s)
    expect tab.texts(bill_cells) == ["$615.50 due", "$121.50 to be refunded"]
    expect tab.texts(in_all) == ["$615.50", "$121.50"] and not tab.screen().contains("494")

    // Each share of these is $5.
    for (title, first, second) in [("Ox", 5, 5), ("Heifer", 15, 1)] {
      other = here.with_another_side(Name(title), Prices { beef: 0, cutting: 0, fee: 10 })
      other.approve_both()
      other.lock()
      other.weigh(50)
      other.pay(:first, Amount(first))
      other.pay(:second, Amount(second))
    }

    estimated = here.with_another_side("Bull", usual_prices)
    estimated.weigh(400)
    estimated.pay(:first, 5_000)
    wait(2s)
    expect tab.texts(css("tbody td:first-child, .bill-cell div")) == [
      "Bull", "No bill",
      "Heifer", "$4.00 due", "$10.00 to be refunded",
      "Steer 1", "$615.50 due", "$121.50 to be refunded",
      "Ox", "Paid in full",
    ]
    expect tab.texts(in_all) == ["$619.50", "$131.50"]
    expect here.ann.open_tab("/").texts(css(".side-card h2, .balance")) == [
      "Bull",
      "Heifer", "$10.00 to be refunded",
      "Steer 1", "$121.50 to be refunded",
      "Ox", "Paid in full",
    ]
  })
}

// ## On a phone

fn fits_across(tab: BrowserTab) -> Bool {
  not tab.overflows_horizontally(css("html, [role=tablist], .work .card, .work .card div, td"))
}

test "on a phone, a side that's locked before it's weighed has nothing due until it is" {
  play(() => {
    here = Scene.standard_priced()
    here.approve_both()
    here.lock()
    here.pay(:first, 200)
    tab = open_bill(here.ann, here)
    tab.resize(390, 800)
    expect lines_of(tab, ".work .card") == [
      "Hanging weight: Not weighed yet",
      "Beef: $4.25 a pound",
      "Cutting: $1.15 a pound",
      "Slaughter fee: $62.50",
      "Paid, less refunds: $200.00",
    ]
    expect tab.is_visible("Nothing is due until the side is weighed and the sheet is locked.")
    expect tab.has_text(css(".statement"), "Payment of $200.00") and fits_across(tab)

    here.weigh(400)
    wait(2s)
    expect tab.texts(css(".sum dd")) == ["$2,222.50", "$911.25 due"] and fits_across(tab)
    expect open_bill(here.bo, here).texts(css(".sum dd")) == ["$2,222.50", "$1,111.25 due"]
  })
}

test "on a phone, all four tabs fit on one line, even with a hundred messages" {
  play(() => {
    here = Scene.standard_priced()
    for _ in 0..100 { here.bo.send(Server.conversation.write(here.side_id, "Hi")) }
    tab = open_bill(here.ann, here)
    tab.resize(390, 800)
    expect tab.texts(role(:tab)) == ["Rank your cuts", "Cutting sheet", "Bill", "Messages (100)"]
    boxes = tab.bounding_boxes(role(:tab))
    expect boxes.all(box => box.y == boxes[0].y) and fits_across(tab)
  })
}

test "on a phone, the bill fits with each of its texts at its longest" {
  play(() => {
    here = Scene.standard(prices: Prices { beef: 50, cutting: 50, fee: 1_000 })
    longest = account.UserName("W".repeat(100))
    rename_person(here.ann, longest)
    rename_person(here.farmer, longest)
    for _ in 0..30 {
      here.farmer.send(here.payment_call(:first, 100_000, note: Note("W".repeat(200))))
    }

    here.weigh(1_000)
    here.approve_both()
    here.lock()
    for reader in [here.ann, here.farmer] {
      tab = open_bill(reader, here)
      tab.resize(390, 800)
      expect tab.is_visible("$2,949,500.00 to be refunded") and fits_across(tab)
    }
  })
}
