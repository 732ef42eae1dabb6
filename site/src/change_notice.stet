// Tells a customer whose approval was cleared what to look at before they approve again.
import ../../share/billing
import ../../share/seats { Seat }
import ../../src/changes { Change }
import ../../src/sheet { Sheet }

// This shows nothing unless their approval was cleared.
pub view ChangeNotice(proposal: Sheet, seat: Seat) {
  if proposal.since_my_approval is some(changed) {
    sentences = about_prices(proposal, seat) + about_names(proposal) + about_cuts(changed)
    <div class="alert warning change-notice">
      <div>
        <strong>"Your approval was cleared by a change."</strong>
        for i, sentence in sentences key i { <p>{sentence}</p> }
        if changed.size > 1 {
          <small>"One change can shift whose turn it is in the ties below it."</small>
        }
      </div>
    </div>
  }
}

fn about_prices(proposal: Sheet, seat: Seat) -> List<Text> {
  now = proposal.prices else return []
  approved = proposal.last_approved_prices.at(seat)
  [billing.describe_repricing(approved, now) else "The prices are the same as when you approved."]
}

fn about_names(proposal: Sheet) -> List<Text> {
  proposal.renamed_since_my_approval.map(name => "{name.was} is now called {name.now}.")
}

fn about_cuts(changed: [Change]) -> List<Text> {
  if changed.is_empty() { return ["The cuts are the same as when you approved."] }
  changed.map(change => "{change.label}: {describe(change)}")
}

fn describe(change: Change) -> Text {
  match (change.was, change.now) {
    (some(was), some(now)) if was.cut == now.cut => "still {now.cut}, but with new instructions."
    (some(was), some(now)) => "was {was.cut}, and is now {now.cut}."
    (some(was), none) => "was {was.cut}, and now has no cut."
    (none, _) => "new on this sheet."
  }
}
