// What a farmer enters on the Bill tab.
import calls
import ../../share/billing { PaymentKind }
import ../../share/seats { Seat }
import ../../src/bill { Bill }
import ../../src/bookkeeping { PaymentsVersion, WeightVersion }
import ../../src/farm
import ./layout { Field }

pub view WeightForm(side_id: Text, bill: Bill) {
  live decision =
    calls.deciding_on(WeightVersion { side_id, weight_revision: bill.weight_revision })

  <form
    class="entry"
    id="weight"
    key={side_id}
    on.submit={
      await Server.farm.set_weight(@decision.seen, form)
      form.reset()
    }
  >
    <Field
      label="Hanging weight (lb)"
      name="weight"
      inputmode="decimal"
      value={bill.weight}
      required
    />
    <button>"Save weight"</button>
  </form>
}

pub view PaymentForm(side_id: Text, seat: Seat, payment_count: Int) {
  live decision = calls.deciding_on(PaymentsVersion { side_id, seat, payment_count })

  <form
    class="entry"
    id="payment-{seat.name}"
    key={side_id}
    on.submit={
      await Server.farm.record_payment(@decision.seen, form)
      form.reset()
    }
  >
    <label>
      "Kind"
      <select name="kind">
        for kind in PaymentKind.all { <option value={kind.name}>{kind.label}</option> }
      </select>
    </label>
    <Field label="Amount ($)" name="amount" inputmode="decimal" autocomplete="off" required/>
    <Field label="Note (optional)" name="note" autocomplete="off"/>
    <button>"Record"</button>
    <small class="muted">
      "This customer can read the note. To undo a mistake, record its opposite."
    </small>
  </form>
}
