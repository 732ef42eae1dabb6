// What one customer has paid for one side, as it's saved.
import calls
import ../share/billing { Amount, PaymentKind, Usd, dollars }
import ../share/cuts { Note }

// A payment or a refund.
pub data Payment { kind: PaymentKind, amount: Amount, note: Note, farmer_id: Text, at: Moment }

// Payments are only ever added, at the end, so their count tells an outdated screen.
pub data Ledger { payments: List<Payment> = [] }

// How much of the customer's money the farm holds.
pub fn Ledger.held(self) -> Usd {
  claim result.units == @cents_of(:payment) - @cents_of(:refund)

  var held = Usd(0)
  for payment in @payments {
    match payment.kind {
      :payment => held += payment.amount
      :refund => held -= payment.amount
    }
  }

  held
}

// `seen_count` is how many payments the farmer's screen showed.
pub fn Ledger.record(edit self, seen_count: Int, payment: Payment) {
  claim succeeds
    == (seen_count == old @payments.size
      and (payment.kind is :payment or payment.amount <= (old self).held()))

  claim @payments == if succeeds { old @payments + [payment] } else { old @payments }

  if seen_count != @payments.size {
    fail calls.invalid(
      "This customer's payments have changed since you saw them. Check them and try again."
    )
  }

  if payment.kind is :refund and payment.amount > @held() {
    fail calls.invalid(
      "A refund can't be more than the {dollars(@held())} that they've paid, less refunds.",
      field: "amount",
    )
  }

  @payments.push(payment)
}

// ## For State.rules

// Whether this begins with all of the earlier ledger's payments.
pub fn Ledger.follows_from(self, earlier: Ledger) -> Bool {
  earlier.payments.size <= @payments.size and @payments[..earlier.payments.size] == earlier.payments
}

// Whether each payment after the first `count` has this farmer and this time.
pub fn Ledger.is_signed_after(self, count: Size, farmer_id: Str, now: Moment) -> Bool {
  count >= @payments.size
    or @payments[count..].all(it => it.farmer_id == farmer_id and it.at == now)
}

// ## What the claims mean

pub spec fn Ledger.cents_of(self, kind: PaymentKind) -> Int {
  @payments.sum(it => if it.kind == kind { it.amount.units } else { 0 })
}
