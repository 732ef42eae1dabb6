// A customer's approvals and withdrawals, which can reach the server out of order.
import calls { ExportCall }
import test_tabs { css, wait }
import server/scenarios { TestClient }
import ./helpers/scene { Scene }
import ./main { play }

with scenarios

const decided_since = "You've approved or withdrawn since you saw this sheet."

test "an Approve that's held up doesn't undo a later withdrawal" with test_tabs {
  play(() => {
    here = Scene.standard()
    here.approve(here.bo)
    phone = here.ann.open_tab(here.address(), browser: "phone")
    laptop = here.ann.open_tab(here.address(), browser: "laptop")
    phone.set_network(:late_request(5s))
    phone.click("Approve this sheet")
    laptop.click("Approve this sheet")
    laptop.click("Withdraw approval")
    wait(20s)
    expect here.approvers() == ["bo"]
    expect phone.has_text(css("body"), decided_since)
    expect here.lock() fails e and e.message == "Both customers have to approve the sheet first."

    phone.click("Approve this sheet")
    expect here.approvers() == ["ann", "bo"]
  })
}

test "a Withdraw that's held up doesn't undo a later approval" with test_tabs {
  play(() => {
    here = Scene.standard()
    phone = here.ann.open_tab(here.address(), browser: "phone")
    for tab in [here.bo.open_tab(here.address()), phone] { tab.click("Approve this sheet") }
    expect here.approvers() == ["ann", "bo"]

    laptop = here.ann.open_tab(here.address(), browser: "laptop")
    phone.set_network(:late_request(5s))
    phone.click("Withdraw approval")
    laptop.click("Withdraw approval")
    laptop.click("Approve this sheet")
    wait(20s)
    expect here.approvers() == ["ann", "bo"]
    expect phone.has_text(css("body"), decided_since)
  })
}

data Decision { is_mine: Bool, is_approval: Bool }

const decisions: List<Decision> = [
  Decision { is_mine: true, is_approval: true },
  Decision { is_mine: true, is_approval: false },
  Decision { is_mine: false, is_approval: true },
  Decision { is_mine: false, is_approval: false },
]

fn call_to_decide(here: Scene, customer: TestClient, is_approval: Bool) -> ExportCall<()> {
  if is_approval { here.approval_call(customer) } else { here.withdrawal_call(customer) }
}

test "whatever overtakes a decision, it's refused just if it would overturn its customer's own" {
  set_time_limit(2m)
  play(() => {
    here = Scene()
    here.rank_everything()
    (name, me, partner) = if each(true, false) {
      ("ann", here.ann, here.bo)
    } else {
      ("bo", here.bo, here.ann)
    }

    (had_approved, is_approval) = (each(false, true), each(false, true))
    for story in 0..64 {
      me.send(call_to_decide(here, me, had_approved))
      late = call_to_decide(here, me, is_approval)
      var stands = had_approved, has_changed_mind = false
      for next in [story % 4, story / 4 % 4, story / 16].map(i => decisions[i]) {
        customer = if next.is_mine { me } else { partner }
        customer.send(call_to_decide(here, customer, next.is_approval))
        if next.is_mine and next.is_approval != stands {
          (stands, has_changed_mind) = (next.is_approval, true)
        }
      }

      before = here.sheet()
      reply = me.post_call(late)
      expect reply.status() == if has_changed_mind and is_approval != stands { 400 } else { 200 }
      if has_changed_mind or is_approval == stands {
        expect here.sheet() == before
      } else {
        expect here.approvers().has(name) == is_approval
      }
    }
  })
}
