// A priced side's bill, as the page gets it.
import ../share/billing { Prices, Weight }
import ./charges { Charges }

// Until it `is_final`, the charges are an estimate, and nothing is due.
pub data Bill {
  prices: Prices,
  weight: Weight?,
  weight_revision: Int,
  charges: Charges?,
  is_final: Bool,
}
