// What an email tells a customer about where their side stands as it's sent.
import server/scenarios { Checkpoint, checkpoint, wait }
import ../share/billing { Prices }
import ./main { play }
import ./notices { emails_to, ready }
import ./scene { Scene, usual_prices }

with scenarios

const approve_again = "Your approval was cleared, so you'll need to approve again."
const weighed = "The farm entered a hanging weight of 400 lb."
const dearer = Prices { ..usual_prices, beef: 6 }

// Lets every waiting email go.
fn once_quiet() -> Checkpoint {
  wait(5m)
  checkpoint()
}

// ## A cleared approval

test "an email about the other's approval says that the reader's was cleared, unless it's back" {
  play(() => {
    (here, since, approves_again) = (Scene.agreed(), once_quiet(), each(false, true))
    here.rank(here.bo, "Chuck", ["Ground"])
    wait(10s)
    here.approve(here.bo)
    wait(1m)
    if approves_again { here.approve(here.ann) }
    wait(5m)
    ending = if approves_again { ready } else { approve_again }
    expect emails_to("ann", since) == ["The other customer approved the sheet. {ending}"]
    if not approves_again { expect since.outgoing_calls("MAIL").size == 1 }
  })
}

test "an email about the weight tells of a price rise, but not to a customer who had withdrawn" {
  play(() => {
    (here, has_withdrawn) = (Scene.agreed(), each(false, true))
    if has_withdrawn { here.withdraw(here.ann) }
    since = once_quiet()
    here.set_prices(dearer)
    wait(1m)
    here.weigh(400)
    wait(5m)
    whole: Text = "{weighed} {approve_again} The farm changed beef from $4.25 to $6.00 a pound."
    expect emails_to("bo", since) == [whole]
    expect emails_to("ann", since) == [if has_withdrawn { Text(weighed) } else { whole }]
  })
}

test "a price that was put back still cleared the approvals, and isn't given as a change" {
  play(() => {
    (here, since) = (Scene.agreed(), once_quiet())
    here.set_prices(dearer)
    here.set_prices(usual_prices)
    wait(1m)
    here.weigh(400)
    wait(5m)
    expect emails_to(each("ann", "bo"), since) == ["{weighed} {approve_again}"]
  })
}

test "a customer who approved a side without prices is emailed the ones that it has now" {
  play(() => {
    here = Scene()
    here.reach_agreement()
    since = once_quiet()
    here.set_prices(usual_prices)
    here.weigh(400)
    wait(5m)
    prices = "$4.25 a pound for beef, $1.15 a pound for cutting and $62.50 for slaughter"
    expect emails_to("ann", since)
      == ["{weighed} {approve_again} There were no prices when you approved. They're now {prices}."]
  })
}

test "a customer who has approved again isn't emailed that a ranking cleared the approvals" {
  play(() => {
    (here, since) = (Scene.agreed(), once_quiet())
    here.rank(here.bo, "Chuck", ["Ground"])
    wait(30s)
    here.approve(here.ann)
    wait(5m)
    expect emails_to("ann", since) == ["The other customer changed their ranking for Chuck."]
  })
}
