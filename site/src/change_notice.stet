// Tells a customer whose approval was cleared what to look at before they approve again.
import ../../share/billing { Prices }
import ../../src/changes { Change, Renaming }

pub view ChangeNotice(
  changed: List<Change>,
  renamed: List<Renaming>,
  approved_prices: Prices?,
  prices: Prices?,
) {
  <div class="alert warning change-notice">
    <div>
      <strong>"Your approval was cleared by a change."</strong>
      if prices is some(now) { <p>{describe_prices(approved_prices, now)}</p> }
      for i, name in renamed key i { <p>"{name.was} is now called {name.now}."</p> }
      if changed.is_empty() { <p>"The cuts are the same as when you approved."</p> }
      for i, change in changed key i { <p>"{change.section}: {describe(change)}"</p> }
      if changed.size > 1 {
        <small>"One change can shift whose turn it is in the ties below it."</small>
      }
    </div>
  </div>
}

fn describe_prices(approved: Prices?, now: Prices) -> Text {
  billing.since_approval(approved, now) else "The prices are the same as when you approved."
}

fn describe(change: Change) -> Text {
  match (change.was, change.now) {
    (some(was), some(now)) if was.cut == now.cut => "still {now.cut}, but with new instructions."
    (some(was), some(now)) => "was {was.cut}, and is now {now.cut}."
    (some(was), none) => "was {was.cut}, and now has no cut."
    (none, _) => "new on this sheet."
  }
}
