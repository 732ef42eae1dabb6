// A side's prices, which its customers approve along with the cuts.
import server/scenarios
import ../share/billing { Prices }
import ./main { play }
import ./scene { Scene, usual_prices }

with scenarios

const dearer = Prices { ..usual_prices, beef: 4.50 }

test "setting or changing prices clears both approvals, and Messages gives the figures" {
  play(() => {
    here = Scene.standard()
    for prices in [usual_prices, dearer, Prices { beef: 4.50, cutting: 1, fee: 1_000 }] {
      here.approve_both()
      here.set_prices(prices)
      expect here.approvers().is_empty() and here.sheet().prices == prices
    }

    expect here.history().filter(it => it.contains("$")) == [
      "fay set the prices at $4.25 a pound for beef, $1.15 a pound for cutting and $62.50 for slaughter, so the sheet needs a fresh look",
      "fay changed beef from $4.25 to $4.50 a pound, so the sheet needs a fresh look",
      "fay changed cutting from $1.15 to $1.00 a pound and the slaughter fee from $62.50 to $1,000.00, so the sheet needs a fresh look",
    ]
  })
}

test "saving the same prices changes nothing" {
  play(() => {
    here = Scene.priced()
    here.approve(here.ann)
    before = (here.sheet(), here.history())
    here.set_prices(usual_prices)
    expect (here.sheet(), here.history()) == before
  })
}

test "a change of prices is refused if they've changed since, even if they were changed back" {
  play(() => {
    here = Scene.priced()
    late = here.pricing_call(Prices { ..usual_prices, fee: 70 })
    for prices in [dearer, usual_prices] {
      here.set_prices(prices)
      expect here.farmer.send(late) fails e and e.message.contains("The prices have changed")
      expect here.sheet().prices == prices
    }
  })
}

test "a ranking or an approval doesn't outdate a change of prices, but the lock refuses it" {
  play(() => {
    here = Scene.priced()
    late = here.pricing_call(dearer)
    here.rank(here.bo, "Rib", ["Ribeye steaks"])
    here.approve_both()
    here.farmer.send(late)
    here.approve_both()
    here.lock()
    expect here.set_prices(usual_prices) fails e and e.message.contains("locked for the butcher")
    expect here.sheet().prices == dearer
  })
}
