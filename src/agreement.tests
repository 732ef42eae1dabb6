// A customer's approvals and withdrawals, which can reach the server out of order.
import test_tabs { css, wait }
import server/scenarios
import ./farm
import ./main { play }
import ./scene { Scene }

with scenarios

const decided_since = "You've approved or withdrawn since you saw this sheet."

test "an Approve that's held up doesn't undo a later withdrawal" with test_tabs {
  play(() => {
    here = Scene.standard()
    here.approve(here.bo)
    phone = here.ann.open_tab(here.address(), browser: "phone")
    laptop = here.ann.open_tab(here.address(), browser: "laptop")
    phone.set_network(:late_request(5s))
    phone.click("Approve this sheet")
    laptop.click("Approve this sheet")
    laptop.click("Withdraw approval")
    wait(20s)
    expect here.approvers() == ["bo"]
    expect phone.has_text(css("body"), decided_since)
    expect here.farmer.send(Server.farm.lock(here.printout())) fails e
      and e.message == "Both customers have to approve the sheet first."

    phone.click("Approve this sheet")
    expect here.approvers() == ["ann", "bo"]
  })
}

test "a Withdraw that's held up doesn't undo a later approval" with test_tabs {
  play(() => {
    here = Scene.standard()
    phone = here.ann.open_tab(here.address(), browser: "phone")
    for tab in [here.bo.open_tab(here.address()), phone] { tab.click("Approve this sheet") }
    expect here.approvers() == ["ann", "bo"]

    laptop = here.ann.open_tab(here.address(), browser: "laptop")
    phone.set_network(:late_request(5s))
    phone.click("Withdraw approval")
    laptop.click("Withdraw approval")
    laptop.click("Approve this sheet")
    wait(20s)
    expect here.approvers() == ["ann", "bo"]
    expect phone.has_text(css("body"), decided_since)
  })
}
