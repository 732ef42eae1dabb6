// The farmer's side of a bill: what their screen showed of its figures, and the payments that they
// record. bills.stet has what's read back.
import calls
import server/backend { User }
import server/private_rows { Private }
import ../share/seats { Seat }
import ./access
import ./agreement
import ./ledger { Ledger, Payment }
import ./side { Side }
import ./state { State }

// The prices that a farmer's screen showed.
pub data PricesVersion { side_id: Text, price_revision: Int }

// The weight that a farmer's screen showed.
pub data WeightVersion { side_id: Text, weight_revision: Int }

// One customer's payments, as a farmer's screen showed them.
pub data PaymentsVersion { side_id: Text, seat: Seat, payment_count: Int }

pub fn record_payment(edit db: State, farmer: User, seen: PaymentsVersion, payment: Payment) {
  saved = access.visible_side(db, farmer, seen.side_id)
  agreement.check_priced(saved)
  customer_id = saved.customer_ids.at(seen.seat)
  var paid = ledger_for_farmer(db, farmer, seen.side_id, customer_id)
  paid.record(seen.payment_count, payment)
  db.ledgers.put((seen.side_id, customer_id), Private(customer_id, paid))
}

// For a side that's being removed. It refuses while the farm holds either customer's money.
pub fn remove_payments(edit db: State, farmer: User, side_id: Str, removed: Side) {
  (first_id, second_id) = (removed.customer_ids.first, removed.customer_ids.second)
  check_holds_nothing(db, farmer, side_id, first_id)
  check_holds_nothing(db, farmer, side_id, second_id)
  db.ledgers.remove((side_id, first_id))
  db.ledgers.remove((side_id, second_id))
}

fn check_holds_nothing(db: State, farmer: User, side_id: Str, customer_id: Str) {
  if ledger_for_farmer(db, farmer, side_id, customer_id).held() > 0 {
    fail calls.invalid("The farm holds a customer's money for this side. Record its refund first.")
  }
}

fn ledger_for_farmer(db: State, farmer: User, side_id: Str, customer_id: Str) -> Ledger {
  access.read_ledger(db, farmer, side_id, customer_id) else panic("a farmer sees every ledger")
}

// ## What the claims mean

pub spec fn is_recorded(before: Ledger, after: Ledger, seen_count: Int, payment: Payment) -> Bool {
  before.payments.size == seen_count and after.payments == before.payments + [payment]
}
