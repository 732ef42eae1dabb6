// The emails that people get about a side.
import server/scenarios { Checkpoint, checkpoint, wait }

pub const ready = "This side is ready for the butcher."
pub const approve_again = "Your approval was cleared, so you'll need to approve again."

// Lets every waiting email go, and marks that moment.
pub fn once_quiet() -> Checkpoint {
  wait(5m)
  checkpoint()
}

// `paragraphs` are those between the side's title and the link to it.
pub data Email { title: Text, paragraphs: List<Text> }

pub fn inbox_of(name: Str, since: Checkpoint) -> List<Email> {
  since.outgoing_calls("MAIL {name}@example.com").map(sent => {
    parts = sent.body.lines().join("\n").split_text("\n\n").list().map(part => Text(part))
    expect parts[parts.size - 1].starts_with("https://app.example/sides/")
    Email { title: parts[0], paragraphs: parts[1..parts.size - 1] }
  })
}

// The first paragraph of each email.
pub fn news_for(name: Str, since: Checkpoint) -> List<Text> {
  inbox_of(name, since).map(email => copy email.paragraphs[0])
}

// All the paragraphs of each email, as one text.
pub fn emails_to(name: Str, since: Checkpoint) -> List<Text> {
  inbox_of(name, since).map(email => email.paragraphs.join(" "))
}
