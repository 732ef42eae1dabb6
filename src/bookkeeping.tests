// Farmers enter weights and payments on the Bill tab, sometimes from outdated screens.
import test_tabs { BrowserTab, css, wait }
import server/scenarios { checkpoint, kill, start }
import ../share/billing { PaymentKind, Prices }
import ../share/seats { Seat }
import ./bills
import ./farm
import ./helpers/accounts { invited }
import ./helpers/scene { Scene, beef_at, usual_prices }
import ./helpers/screens { lines_of, open_bill }
import ./main { play }

with scenarios, test_tabs

const balances = css(".statement .sum dd")

fn field(seat: Seat, name: Str) -> Text { css(".statement.{seat.name} [name={name}]") }

fn record(tab: BrowserTab, seat: Seat, amount: Str, kind: PaymentKind = :payment, note: Str = "") {
  tab.type(field(seat, "kind"), kind.label)
  tab.type(field(seat, "amount"), amount)
  tab.type(field(seat, "note"), note)
  tab.click(css(".statement.{seat.name} form button"))
}

fn save_weight(tab: BrowserTab, weight: Str) {
  tab.type("Hanging weight (lb)", weight)
  tab.click("Save weight")
}

// A tab that was offline now sends what was pressed on its outdated screen.
fn reconnect(tab: BrowserTab) {
  tab.set_network(:ok)
  wait(20s)
}

test "a corrected weight turns a settled bill into a refund, which survives a restart" {
  play(() => {
    (here, (gus, _), is_following) =
      (Scene.standard_billed(), invited("gus", :farmer), each(true, false))
    (fay_tab, gus_tab) = (open_bill(here.farmer, here), open_bill(gus, here))
    record(fay_tab, :first, "837.01")
    expect fay_tab.texts(balances) == ["Paid in full", "$737.00 due"]

    if not is_following { fay_tab.set_network(:offline) }
    save_weight(gus_tab, "327.5")
    expect gus_tab.texts(css(".charges dd"))
      == ["327.5 lb", "$1,391.88", "$376.63", "$62.50", "$1,831.01"]
    expect gus_tab.texts(balances) == ["$121.50 to be refunded", "$615.50 due"]
    expect here.history().last() == "gus changed the hanging weight from 372.5 lb to 327.5 lb"

    wait(2s)
    expect lines_of(fay_tab, ".charges").has("Hanging weight: 372.5 lb") == not is_following
    save_weight(fay_tab, "375")
    reconnect(fay_tab)
    expect fay_tab.has_text(css(".charges"), "has changed since") and here.bill().weight == 327.5
    expect here.set_prices(beef_at(4.50)) fails e and e.message.contains("locked for the butcher")

    record(fay_tab, :first, "121.50", kind: :refund)
    expect fay_tab.texts(balances) == ["Paid in full", "$615.50 due"]
    before = (here.bill(), here.history())
    kill()
    start([])
    expect (here.bill(), here.history()) == before
    expect open_bill(here.ann, here).texts(balances) == ["Paid in full"]
  })
}

test "a check counts once, though one farmer's page retries and another records it too" {
  play(() => {
    (here, (gus, _), is_following) =
      (Scene.standard_priced(), invited("gus", :farmer), each(true, false))
    (fay_tab, gus_tab) = (open_bill(here.farmer, here), open_bill(gus, here))
    if not is_following { gus_tab.set_network(:offline) }
    fay_tab.set_network(:lost_reply(1), only: "/_calls/farm/record_payment")
    record(fay_tab, :first, "200", note: "Check 1041")
    wait(45s)
    expect fay_tab.value(field(:first, "amount")) == "" and fay_tab.count(css(".form-error")) == 0

    record(gus_tab, :first, "200", note: "Check 1041")
    reconnect(gus_tab)
    expect gus_tab.has_text(css(".statement.first"), "changed since")
    expect here.statement(:first).payments.map(it => it.recorded_by) == ["fay"]
    record(gus_tab, :second, "300")
    expect here.statement(:first).paid == 200 and here.statement(:second).paid == 300
  })
}

test "a payment whose reply is lost in a crash counts once" {
  play(() => {
    here = Scene.standard_priced()
    tab = open_bill(here.farmer, here)
    tab.set_network(:lost_reply(1), only: "/_calls/farm/record_payment")
    record(tab, :first, "200")
    kill()
    start([])
    wait(45s)
    expect here.statement(:first).paid == 200 and tab.value(field(:first, "amount")) == ""
  })
}

test "a farmer is told why a side can't be removed yet, and that its payments go with it" {
  play(() => {
    here = Scene.standard_priced()
    tab = open_bill(here.farmer, here)
    record(tab, :second, "200")
    for target in ["Manage", "Remove this side", "Remove"] { tab.click(target) }
    expect tab.has_text(css("body"), "The farm holds a customer's money for this side.")

    record(tab, :second, "200", kind: :refund)
    for target in ["Manage", "Remove this side"] { tab.click(target) }
    expect tab.has_text(css("dialog"), "and so do its payments and refunds")
    tab.click("Remove")
    expect tab.is_visible("No sides yet")
  })
}

test "what's typed for one customer doesn't move to the other after a reload" {
  play(() => {
    (here, seat) = (Scene.standard_priced(), each(Seat.all))
    tab = open_bill(here.farmer, here)
    tab.type(field(seat, "kind"), "Refund")
    tab.type(field(seat, "amount"), "300")
    tab.reload()
    expect Seat.all.map(it => tab.value(field(it, "amount")) == "300")
      == Seat.all.map(it => it == seat)
    expect tab.value(field(seat, "kind")) == "refund"
  })
}

test "a weight or a payment that's out of range is refused with its reason" {
  play(() => {
    here = Scene.standard_priced()
    (tab, before) = (open_bill(here.farmer, here), here.bill())
    for (weight, reason) in [
      ("49.9", "Enter a weight from 50 to 1,000 lb."),
      ("372.55", "Enter a plain number such as 1.5, with at most 1 decimal place."),
      ("1,000.1", "Enter a weight from 50 to 1,000 lb."),
    ] {
      save_weight(tab, weight)
      expect tab.texts(css(".charges .field-error")) == [reason]
    }

    for (kind, amount, note, reason) in [
      (PaymentKind.payment, "0", "", "Enter an amount from $0.01 to $100,000."),
      (PaymentKind.payment, "1", "x".repeat(201), "Keep this to 200 characters."),
      (PaymentKind.payment, "100,000.01", "", "Enter an amount from $0.01 to $100,000."),
      (
        PaymentKind.refund,
        "0.01",
        "",
        "A refund can't be more than the $0.00 that they've paid, less refunds.",
      ),
    ] {
      record(tab, :first, amount, kind: kind, note: note)
      expect tab.texts(css(".statement .field-error")) == [reason]
    }

    expect here.bill() == before
  })
}

test "Bo finds Ann's payment on no screen, in no email and in no reply" {
  play(() => {
    (here, since) = (Scene.standard_priced(), checkpoint())
    here.farmer.send(here.payment_call(:first, 200, note: "Check 1041"))
    here.pay(:second, 300)
    here.approve_both()
    here.weigh(372.5)
    here.lock()
    wait(5m)
    tab = here.bo.open_tab("/")
    var seen = since.outgoing_calls("MAIL bo@example.com").map(email => email.body) + [tab.screen()]
    for target in ["Steer 1", "Bill", "Messages"] {
      tab.click(target)
      seen.push(tab.screen())
      expect tab.count(css(".entry")) == 0
    }

    expect tab.received_text().contains("300.00")
    for text in seen + [tab.received_text()] {
      expect not ["200.00", "Check 1041", "837.01"].any(secret => text.contains(secret))
    }
  })
}

test "a customer can't set prices or a weight or record a payment, and a stranger learns nothing" {
  play(() => {
    (here, (cy, cy_id)) = (Scene.standard_priced(), invited("cy"))
    _ = here.farmer.send(
      Server.farm.open_side(scene.details("Ox"), cy_id, here.bo_id, usual_prices)
    )
    before = here.bill()
    for call in [
      here.pricing_call(beef_at(0)),
      here.weighing_call(50),
      here.payment_call(:second, 300),
    ] {
      for customer in [here.bo, cy] { expect customer.send(call) fails e and e.kind is :forbidden }
    }

    expect here.bill() == before
    for id in [here.side_id, "missing"] {
      expect cy.send(Server.bills.get(id)) fails e
        and e.kind is :not_found
        and e.message == "That side has been removed, or isn't yours."
    }
  })
}
