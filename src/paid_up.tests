// When a side is shown as paid up, and to whom.
import test_tabs { BrowserTab, css, role, wait }
import server/scenarios { checkpoint, kill, start }
import ../share/billing { Amount, Prices }
import ./conversation
import ./helpers/accounts { signed_in }
import ./helpers/inbox { news_for }
import ./helpers/scene { Scene, usual_prices }
import ./helpers/screens { first_section, is_on_first_screen, lines_of, open_on_phone, stage_badge }
import ./main { play }
import ./people

with scenarios, test_tabs

const butcher = "With the butcher"
const paid = "Paid up"
const sentence = css(".next-step")

// Each customer's, at 400 lb.
const share: Amount = 1_111.25

fn bill_for_400_lb(take here: Scene) -> Scene {
  here.approve_both()
  here.weigh(400)
  here.lock()
  here
}

fn pay_both_shares(here: Scene) {
  here.pay(:first, share)
  here.pay(:second, share)
}

// Ann's list and the side's own screen, then Bo's, and then Fay's.
fn open_screens(here: Scene) -> List<BrowserTab> {
  [here.ann, here.bo, here.farmer].flat_map(reader => [
    reader.open_tab("/"), reader.open_tab(here.address()),
  ])
}

// What Ann, Bo and Fay see once their screens have caught up. Each has the same status on both.
fn statuses(screens: [BrowserTab]) -> List<Text> {
  wait(2s)
  screens.chunks(2).map(own => {
    shown = own[1].texts(stage_badge)
    expect shown.size == 1 and own[0].texts(css(".side-card .badge, td .badge")) == shown
    copy shown[0]
  })
}

test "a side is paid up at its last cent, and open screens follow" {
  play(() => {
    here = bill_for_400_lb(Scene.standard_priced())
    screens = open_screens(here)
    expect statuses(screens) == [butcher, butcher, butcher]
    here.pay(:first, share)
    here.pay(:second, 1_111.24)

    // Ann isn't to learn that Bo is short.
    expect statuses(screens) == [paid, butcher, butcher]
    here.pay(:second, 0.01)
    expect statuses(screens) == [paid, paid, paid]

    // The farmer's list has no sentences.
    expect screens.flat_map(tab => tab.texts(sentence))
      == List.filled(5, Text("There's nothing left to pay."))
  })
}

test "on a phone, a paid-up side's status, sentence, tabs and first section show at once" {
  play(() => {
    here = bill_for_400_lb(Scene.standard_priced())
    pay_both_shares(here)
    for reader in [here.ann, here.farmer] {
      tab = open_on_phone(reader, here)
      expect tab.texts(stage_badge) == [paid] and tab.count(role(:tab)) == 3
      for target in [stage_badge, sentence, role(:tab), first_section] {
        expect is_on_first_screen(tab, target)
      }
    }
  })
}

test "a corrected weight takes a side back to the butcher, until both are refunded" {
  play(() => {
    here = bill_for_400_lb(Scene.standard_priced())
    pay_both_shares(here)
    screens = open_screens(here)
    here.weigh(390)
    expect statuses(screens) == [butcher, butcher, butcher]
    expect screens[0].is_visible("$27.00 to be refunded")
    expect screens[1].texts(sentence) == ["The sheet is locked for the butcher."]
    here.refund(:second, 27)
    expect statuses(screens) == [butcher, paid, butcher]
    here.refund(:first, 27)
    expect statuses(screens) == [paid, paid, paid]
    kill()
    start([])
    expect statuses(open_screens(here)) == [paid, paid, paid]
  })
}

test "a cent more that's paid or refunded takes a side back to the butcher" {
  play(() => {
    here = bill_for_400_lb(Scene.standard_priced())
    pay_both_shares(here)
    screens = open_screens(here)
    here.farmer.send(here.payment_call(:first, 0.01, kind: each(:payment, :refund)))
    expect statuses(screens) == [butcher, paid, butcher]
  })
}

test "one customer's overpayment doesn't make up for what the other owes" {
  play(() => {
    here = bill_for_400_lb(Scene.standard_priced())
    here.pay(:first, 1_211.25)
    here.pay(:second, 1_011.25)
    expect statuses(open_screens(here)) == [butcher, butcher, butcher]
  })
}

test "a farmer who shares a side sees it as paid up only once both have paid" {
  play(() => {
    here = bill_for_400_lb(Scene.standard_priced())
    signed_in("admin").send(Server.people.set_role(here.ann_id, :farmer))
    screens = open_screens(here)
    here.pay(:first, share)
    expect statuses(screens) == [butcher, butcher, butcher]
    here.pay(:second, share)
    expect statuses(screens) == [paid, paid, paid]
  })
}

test "a side that's paid for in advance is paid up once it's locked" {
  play(() => {
    here = Scene.standard_priced()
    here.approve_both()
    here.weigh(400)
    pay_both_shares(here)
    screens = open_screens(here)
    expect statuses(screens) == List.filled(3, Text("Approved by both"))
    here.lock()
    expect statuses(screens) == [paid, paid, paid]
  })
}

test "a locked side that has no weight or no prices isn't paid up, whatever has been paid" {
  play(() => {
    (has_prices, has_payments) = each((false, false), (true, false), (true, true))
    here = if has_prices { Scene.standard_priced() } else { Scene.standard() }
    here.approve_both()
    here.lock()
    if has_payments { pay_both_shares(here) }
    expect statuses(open_screens(here)) == [butcher, butcher, butcher]
  })
}

test "a side that costs nothing is paid up with no payments" {
  play(() => {
    here = bill_for_400_lb(Scene.standard(prices: Prices { beef: 0, cutting: 0, fee: 0 }))
    expect statuses(open_screens(here)) == [paid, paid, paid]
  })
}

// ## The lists

const rows = css("tbody td:first-child")
const cards = css(".side-card h2")

// Returns B. A isn't locked, nobody has paid for B, and both have paid for C and D.
fn four_sides() -> Scene {
  first = Scene.standard()
  first.remove()
  _ = first.with_another_side("A", usual_prices, day: "2027-03-20")
  b = bill_for_400_lb(first.with_another_side("B", usual_prices, day: "2027-03-10"))
  pay_both_shares(bill_for_400_lb(first.with_another_side("C", usual_prices, day: "2027-03-15")))
  pay_both_shares(bill_for_400_lb(first.with_another_side("D", usual_prices, day: "2027-03-18")))
  b
}

test "paid-up sides come last in both lists, latest first, and aren't counted at the top" {
  play(() => {
    here = four_sides()
    (fay, ann) = (here.farmer.open_tab("/"), here.ann.open_tab("/"))
    expect fay.texts(rows) == ["A", "B", "D", "C"] and ann.texts(cards) == ["A", "B", "D", "C"]
    expect lines_of(fay, ".stats") == [
      "Being ranked: 0",
      "No common choice: 0",
      "Awaiting approval: 1",
      "Approved by both: 0",
      "Due in all: $2,222.50",
      "To be refunded in all: $0.00",
    ]

    // Ann's payment moves B in her own list, and Bo's then moves it in the farmer's.
    here.pay(:first, share)
    wait(2s)
    expect fay.texts(rows) == ["A", "B", "D", "C"] and ann.texts(cards) == ["A", "D", "C", "B"]
    here.pay(:second, share)
    wait(2s)
    expect fay.texts(rows) == ["A", "D", "C", "B"] and ann.texts(cards) == ["A", "D", "C", "B"]
  })
}

test "the farmer can filter by either locked status" {
  play(() => {
    tab = four_sides().farmer.open_tab("/")
    (status, left): (Str, List<Text>) = each((paid, ["D", "C"]), (butcher, ["B"]))
    tab.click("Filter by Status")
    tab.click(status)
    expect tab.texts(rows) == left
  })
}

// ## It's still a locked side

test "becoming paid up is neither listed nor emailed, but a customer's message still is" {
  play(() => {
    here = bill_for_400_lb(Scene.standard_priced())
    wait(5m)
    (listed, since) = (here.history(), checkpoint())
    pay_both_shares(here)
    wait(5m)
    expect here.sheet().side.stage is :paid_up
    expect since.outgoing_calls("MAIL").is_empty() and here.history() == listed

    here.ann.send(Server.conversation.write(here.side_id, "It was delicious."))
    wait(5m)
    expect news_for("fay", since) == ["A customer wrote a message."]
  })
}

test "a paid-up side can't be changed or removed, and has the same sheet for the butcher" {
  play(() => {
    here = bill_for_400_lb(Scene.standard_priced())
    paper = here.farmer.open_tab("{here.address()}/butcher")
    printed = paper.screen()
    pay_both_shares(here)
    screens = open_screens(here)
    expect statuses(screens) == [paid, paid, paid]
    expect paper.screen() == printed
    expect paper.is_visible("Print") and not paper.is_visible("Lock for the butcher")

    locked = "locked for the butcher"
    expect here.rank(here.ann, "Chuck", []) fails e and e.message.contains(locked)
    expect here.withdraw(here.ann) fails e and e.message.contains(locked)
    expect here.set_prices(Prices { ..usual_prices, fee: 70 }) fails e
      and e.message.contains(locked)
    expect here.remove() fails e and e.message.contains(locked)

    (ann, fay) = (screens[1], screens[5])
    expect ann.texts(role(:tab)) == ["Cutting sheet", "Bill", "Messages"]
    expect not ann.is_visible("Withdraw approval")
    expect fay.is_visible("Butcher's sheet") and not fay.is_visible("Manage")
  })
}

test "a paid-up side isn't overdue once its butcher date has passed" {
  play(() => {
    here = bill_for_400_lb(Scene.standard_priced())
    pay_both_shares(here)
    wait(384h)  // until March 17
    screens = open_screens(here)
    expect statuses(screens) == [paid, paid, paid]
    expect screens.all(tab => tab.screen().contains("Mar 15, 2027"))
    expect not screens.any(tab => tab.screen().contains("overdue"))
  })
}
