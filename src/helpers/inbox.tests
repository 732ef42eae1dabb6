// The emails that people get about a side.
import server/scenarios { Checkpoint }

pub const ready = "This side is ready for the butcher."

pub fn news_for(name: Str, since: Checkpoint) -> List<Text> {
  since.outgoing_calls("MAIL {name}@example.com").map(email => Text(email.body.lines()[2]))
}

// All that each email says between its title and its link.
pub fn emails_to(name: Str, since: Checkpoint) -> List<Text> {
  since.outgoing_calls("MAIL {name}@example.com").map(email => {
    email.body.lines()[1..]
      .filter(line => not line.is_blank() and not line.contains("https:"))
      .join(" ")
  })
}
