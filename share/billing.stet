// The figures on a bill, and how they're written. A form shows the message that follows each
// `where`.

pub type Usd = Decimal(2)
pub type Lb = Decimal(1)

pub type PerPound = Usd where 0 <= it <= 50, "Enter a price from $0 to $50 a pound."
pub type Fee = Usd where 0 <= it <= 1_000, "Enter a fee from $0 to $1,000."
pub type Weight = Lb where 50 <= it <= 1_000, "Enter a weight from 50 to 1,000 lb."
pub type Amount = Usd where 0.01 <= it <= 100_000, "Enter an amount from $0.01 to $100,000."

pub data Prices { beef: PerPound, cutting: PerPound, fee: Fee }

pub table PaymentKind | label: Str {
  payment             | "Payment"
  refund              | "Refund"
}

pub fn dollars(amount: Usd) -> Text {
  require amount >= 0

  "${(amount.units / 100).with_commas()}.{(amount.units % 100).zero_pad(2)}"
}

expect [Usd(0), 0.05, 12.5, 1_574.01].map(dollars) == ["$0.00", "$0.05", "$12.50", "$1,574.01"]

// What several balances come to. One customer's refund is never set against what another owes.
pub data Outstanding { due: Usd, to_refund: Usd }

pub fn Outstanding.new(balances: [Usd]) -> Outstanding {
  claim result.due.units == balances.sum(it => max(it.units, 0))
  claim result.to_refund.units == balances.sum(it => max(-it.units, 0))

  var due = Usd(0), to_refund = Usd(0)
  for balance in balances {
    if balance > 0 { due += balance } else { to_refund -= balance }
  }

  Outstanding { due, to_refund }
}

// A balance is what the customer owes, so it's below zero if they've overpaid.
pub fn balance_in_words(balance: Usd) -> Text {
  if balance == 0 { return "Paid in full" }
  if balance > 0 { "{dollars(balance)} due" } else { "{dollars(-balance)} to be refunded" }
}

expect [Usd(0.01), 0, -0.01].map(balance_in_words)
  == ["$0.01 due", "Paid in full", "$0.01 to be refunded"]

pub fn pounds(weight: Weight) -> Text {
  (whole, tenths) = ((weight.units / 10).with_commas(), weight.units % 10)
  if tenths == 0 { "{whole} lb" } else { "{whole}.{tenths} lb" }
}

expect pounds(372.5) == "372.5 lb" and pounds(1_000) == "1,000 lb"

pub fn Prices.in_words(self) -> Text {
  "{dollars(@beef)} a pound for beef, {dollars(@cutting)} a pound for cutting and {dollars(@fee)} for slaughter"
}

// The sentence that tells a customer how the prices differ from those that they approved, if they
// do. The notice and the emails both use it.
pub fn describe_repricing(approved: Prices?, now: Prices) -> Text? {
  was = approved else return "There were no prices when you approved. They're now {now.in_words()}."
  if was == now { none } else { "The farm changed {price_changes(was, now)}." }
}

// Gives the old and new figure of each price that differs. It follows "changed" in a sentence.
pub fn price_changes(was: Prices, now: Prices) -> Text {
  [
    price_change("beef", was.beef, now.beef, " a pound"),
    price_change("cutting", was.cutting, now.cutting, " a pound"),
    price_change("the slaughter fee", was.fee, now.fee, ""),
  ]
    .filter_map(change => change)
    .join(" and ")
}

fn price_change(name: Str, was: Usd, now: Usd, unit: Str) -> Text? {
  if was == now { none } else { "{name} from {dollars(was)} to {dollars(now)}{unit}" }
}
