// Where a farmer sets a side's prices, or changes them.
import calls
import widgets/dialog
import ../../share/billing { Prices }
import ../../src/bookkeeping { PricesVersion }
import ../../src/farm
import ../../src/sheet { Sheet }
import ./layout { Field }

pub view PricesDialog(proposal: Sheet, on.close) {
  live decision = calls.deciding_on(PricesVersion {
    side_id: proposal.side.id,
    price_revision: proposal.price_revision,
  })

  <dialog.Dialog aria-label="Prices" on.close={on.close()}>
    <form
      key={proposal.side.id}
      on.submit={
        await Server.farm.set_prices(@decision.seen, form)
        on.close()
      }
    >
      <h2>"Prices"</h2>
      if proposal.prices is some(prices) {
        <p>"They're now {prices.in_words()}. Any change clears both approvals."</p>
      } else {
        <p>
          "Setting prices clears both approvals. They can be changed until the lock, but not removed."
        </p>
      }
      <PriceFields prices={proposal.prices}/>
      <footer>
        <button type="button" on.click={on.close()}>"Cancel"</button>
        <button class="primary">"Save"</button>
      </footer>
    </form>
  </dialog.Dialog>
}

// Gives its form a parameter named `prices`.
pub view PriceFields(prices: Prices?) {
  <Field label="Beef ($ a pound)" name="prices.beef" inputmode="decimal" value={prices?.beef}/>
  <Field
    label="Cutting ($ a pound)"
    name="prices.cutting"
    inputmode="decimal"
    value={prices?.cutting}
  />
  <Field label="Slaughter fee ($)" name="prices.fee" inputmode="decimal" value={prices?.fee}/>
}
