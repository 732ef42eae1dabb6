// A side's hanging weight, which stays open after the lock.
import server/scenarios
import ./helpers/scene { Scene, usual_prices }
import ./main { play }

with scenarios

test "a weight doesn't clear an approval, or outdate one or a lock that's on its way" {
  play(() => {
    here = Scene.standard_priced()
    here.approve(here.ann)
    approval = here.approval_call(here.bo)
    here.weigh(372.5)
    here.bo.send(approval)
    locking = here.lock_call()
    here.weigh(373)
    expect here.approvers() == ["ann", "bo"] and not here.bill().is_billed
    here.farmer.send(locking)
    expect here.bill().is_billed
  })
}

test "a weight is entered and corrected after the lock, and Messages gives the figures" {
  play(() => {
    here = Scene.standard_priced()
    here.approve_both()
    here.lock()
    locked = here.sheet()
    expect here.bill().charges is none and not here.bill().is_billed
    here.weigh(372.5)
    for _ in 0..2 { here.weigh(327.5) }
    expect here.bill().charges?.total == 1_831.01 and here.sheet() == locked
    expect here.history()[4..] == [
      "fay entered a hanging weight of 372.5 lb",
      "fay changed the hanging weight from 372.5 lb to 327.5 lb",
    ]
  })
}

test "a weight is refused if it has changed since, even if it was changed back" {
  play(() => {
    here = Scene.standard_priced()
    here.weigh(372.5)
    late = here.weighing_call(400)
    here.weigh(327.5)
    expect here.farmer.send(late) fails e and e.message.contains("The weight has changed")
    here.weigh(372.5)
    expect here.farmer.send(late) fails e and e.message.contains("The weight has changed")
    expect here.bill().weight == 372.5
  })
}

test "a side is only weighed once it has prices" {
  play(() => {
    here = Scene.standard()
    expect here.weigh(400) fails e and e.message.contains("This side has no prices")
    here.set_prices(usual_prices)
    here.weigh(400)
  })
}
