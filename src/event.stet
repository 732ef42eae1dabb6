// One entry in a side's conversation, as it's saved.
import ../share/billing { Prices, Weight, pounds }

pub type Message = Text
  where not it.is_blank() and it.char_count() <= 1_000, "Write a message of up to 1,000 characters."

// A change of ranking is only recorded if it clears an approval.
pub type Happening =
  | opened
  | wrote(Message)
  | approved
  | withdrew
  | reranked(section: Text)
  | updated_sections
  | updated_details
  | locked
  | priced(was: Prices?, now: Prices)
  | weighed(was: Weight?, now: Weight)

// The most that one person can add to one side's conversation, so that nobody can fill the server.
pub const max_entries_each = 500

pub data Event { author_id: Text, at: Moment, happening: Happening }

// This follows the author in a sentence. It goes in emails, so it has nothing that a customer
// typed.
pub fn Happening.phrase(self) -> Text {
  match self {
    :opened => "opened this side for ranking"
    :wrote(_) => "wrote a message"
    :approved => "approved the sheet"
    :withdrew => "withdrew their approval"
    :reranked(section) => "{reranking(section)}, which cleared the approvals"
    :updated_sections => "updated the sections, so the sheet needs a fresh look"
    :updated_details => "changed this side's name, butcher or date"
    :locked => "locked the sheet for the butcher"
    :priced(none, now) => "set the prices at {now.in_words()}, so the sheet needs a fresh look"
    :priced(some(was), now) =>
      "changed {billing.price_changes(was, now)}, so the sheet needs a fresh look"
    :weighed(none, now) => "entered a hanging weight of {pounds(now)}"
    :weighed(some(was), now) => "changed the hanging weight from {pounds(was)} to {pounds(now)}"
  }
}

// Only a ranking has another phrase for a reader who has approved since. They would otherwise think
// that they still have to.
pub fn Happening.phrase_once_approved(self) -> Text? {
  if self is :reranked(section) { reranking(section) } else { none }
}

fn reranking(section: Str) -> Text { "changed their ranking for {section}" }
