// What an email tells a customer about where their side stands as it's sent. Its news is only the
// last thing that happened, which may not be what they have to act on.
import ../share/billing
import ../share/seats { Seat }
import ./changes
import ./side { Side }

pub fn about_approval(saved: Side, seat: Seat) -> List<Text> {
  // It's said just when their screen says it, and so never of an approval that stands.
  claim result.is_empty() == (changes.cuts_since_approval(saved, seat) is none)
  claim if saved.approvals.at(seat) is not none { result.is_empty() }
  claim if not result.is_empty() {
    result[0] == "Your approval was cleared, so you'll need to approve again."
      and (result.size > 1)
        == (saved.prices is not none and saved.prices != saved.last_approved_prices.at(seat))
  }

  if saved.cleared_approval(seat) is none { return [] }
  var sentences: List<Text> = ["Your approval was cleared, so you'll need to approve again."]
  if saved.prices is some(now)
      and billing.describe_repricing(saved.last_approved_prices.at(seat), now) is some(change) {
    sentences.push(change)
  }

  sentences
}

pub fn about_disputes(saved: Side) -> List<Text> {
  saved.disputed_sections().map(section => "{section} has no common choice.")
}
