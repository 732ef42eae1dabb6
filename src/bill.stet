// A priced side's bill, as the page gets it.
import json { Json }
import ../share/billing { Amount, PaymentKind, Prices, Usd, Weight }
import ../share/seats { Pair }
import ./charges { Charges }

// `recorded_by` is a farmer's name.
pub data ListedPayment {
  kind: PaymentKind,
  amount: Amount,
  note: Text,
  recorded_by: Text,
  at: Moment,
}

// One customer's part of a bill, with their oldest payment first. `balance` is what they owe, so
// it's below zero if they're to be refunded. It's none until the side is billed.
pub data Statement { payments: List<ListedPayment>, paid: Usd, balance: Usd? }

// Until the side `is_billed`, the charges are an estimate, and nothing is due.
pub data Bill {
  prices: Prices,
  weight: Weight?,
  weight_revision: Int,
  charges: Charges?,
  is_billed: Bool,
  statements: Pair<Statement?>,  // A customer gets only their own.
}

// Pages that are already open know the field by its earlier name.
pub Bill is Json { is_billed as "is_final" }

// The balances on a side that has a bill. A customer gets only their own.
pub data SideBalances { key side_id: Text, balances: Pair<Usd?> }
