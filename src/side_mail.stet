// Emails that tell people when something has happened on a side, since they seldom have it open.
import error
import json { Json }
import smtp
import server/backend { Tx }
import server/jobs
import server/mail
import server/members { Member }
import ../share/billing
import ./access
import ./account_mail
import ./event { cleared_approvals }
import ./mail_settings { Mailer }
import ./reminders
import ./roles { Role }
import ./side { Side }
import ./state { database, State }

// Several changes in a row get one email, about the last that wasn't the reader's own.
const quiet_time = 2m

// One with no `news` is only about the sections that have no common choice.
data WaitingEmail { member_id: Text, side_id: Text, title: Text, news: Text? }

WaitingEmail is Json {
  is_saved = true
  version = 2

  fn upgrade(take earlier: WaitingEmailV1) -> WaitingEmail {
    _ = earlier.news  // It began with a name, which a customer may have typed.
    WaitingEmail {
      member_id: earlier.member_id,
      side_id: earlier.side_id,
      title: earlier.title,
      news: "There's news about this side.",
    }
  }
}

// One that an earlier release left waiting.
data WaitingEmailV1 { member_id: Text, side_id: Text, title: Text, news: Text }

WaitingEmailV1 is Json

data Outbox {}

Outbox is jobs.Queue {
  name = "notices"  // Emails that are already waiting are saved under this name.
  Value = WaitingEmail
}

// Tells the side's customers what the caller did. Farmers are told too while the sheet is waiting
// to be locked, and of a customer's message once it is. People choose their own names, so `phrase`
// follows which party the caller is.
pub fn announce(
  db: State,
  edit tx: Tx,
  side_id: Str,
  saved: Side,
  phrase: Str,
  is_message: Bool = false,
  is_weighing: Bool = false,
) {
  is_from_customer = saved.seat_of(tx.user_id) is not none
  title = saved.details.title

  // The caller's own waiting email stays, since it's about what someone else did.
  customer_ids: List<Text> = [saved.customer_ids.first, saved.customer_ids.second]
  for member_id in customer_ids {
    if member_id == tx.user_id { continue }
    party = if is_from_customer { "The other customer" } else { "The farm" }
    replace_waiting(edit tx, WaitingEmail { member_id, side_id, title, news: "{party} {phrase}." })
  }

  // A weight is no answer to a customer who has written on a locked side.
  if is_weighing and saved.locked_at is not none { return }

  // Any other change takes back the farmers' unsent emails, since the side may no longer be ready,
  // or the farm may have answered.
  farmers: Text = "farmers {side_id}"
  Outbox {}.remove_for(edit tx, farmers)
  awaits_answer = is_message and is_from_customer and saved.locked_at is not none
  if not is_ready(db, side_id) and not awaits_answer { return }
  for member_id in farmer_ids(tx) {
    if member_id == tx.user_id or customer_ids.has(member_id) { continue }
    party = if is_from_customer { "A customer" } else { "The farm" }
    Outbox {}.add(edit tx, farmers, WaitingEmail {
      member_id,
      side_id,
      title,
      news: "{party} {phrase}.",
    })
  }
}

// Tells a customer that the other's ranking has left a section with no common choice. Any news that
// was waiting for them goes in the same email.
pub fn announce_dispute(edit tx: Tx, side_id: Str, saved: Side, member_id: Str) {
  news = Outbox {}.first_for(tx, customer_owner(member_id, side_id))?.value.news
  replace_waiting(edit tx, WaitingEmail { member_id, side_id, title: saved.details.title, news })
}

// A customer has at most one email waiting for each side.
fn replace_waiting(edit tx: Tx, email: WaitingEmail) {
  owner = customer_owner(email.member_id, email.side_id)
  Outbox {}.remove_for(edit tx, owner)
  Outbox {}.add(edit tx, owner, email)
}

fn customer_owner(member_id: Str, side_id: Str) -> Text { "{member_id} {side_id}" }

fn is_ready(db: State, side_id: Str) -> Bool { db.sides.count_by(it => it.ready, side_id) > 0 }

fn farmer_ids(tx: Tx) -> List<Text> {
  tx.members.list().items
    .filter(member => member.role >= Role.farmer.rank())
    .map(member => member.id)
}

// Sends the emails until the server stops. account_mail logs what's wrong with the settings.
pub fn send_all() {
  (mailer, site_url) = account_mail.read_settings() catch _ { return }
  Outbox {}.run_calls(database, :one_peer, job => {
    time_left = job.added_at + quiet_time - Clock.now()
    if time_left > 0s { fail jobs.again_in(time_left) }
    send(mailer, site_url, job.value, job.idempotency_key)
  })
}

fn send(mailer: Mailer, site_url: Href, email: WaitingEmail, key: Str) {
  member = database.members().get(email.member_id) else return
  if not access.may_be_emailed(database.state(), member, email.side_id) { return }

  body = body_for(database.state(), member, email) else return
  address =
    smtp.Address.parse_international(member.name) else fail jobs.give_up(error.other("bad address"))
  link: Href = "{site_url}/sides/{email.side_id}"
  message = smtp.Mail {
    sender: smtp.Mailbox { name: "", address: mailer.sender },
    to: [smtp.Mailbox { name: "", address }],
    subject: "News about a side of beef",
    text: "{email.title}\n\n{body}\n\n{link}\n",
  }

  jobs.require_sent(mail.try_send_smtp(mailer.relay, key, message))
}

// All but the news is as of sending, since the side may have changed while the email waited.
// Returns none if there's no longer anything to tell.
fn body_for(db: State, reader: Member, email: WaitingEmail) -> Text? {
  shared = access.own_side(db, reader, email.side_id)
  var paragraphs = List<Text>()
  if email.news is some(news) {
    has_approved = shared is some((saved, seat)) and saved.approvals.at(seat) is not none
    ending = if is_ready(db, email.side_id) { " This side is ready for the butcher." } else { "" }
    paragraphs.push("{if has_approved { without_clearing(news) } else { news }}{ending}")
  } else {
    (saved, _) = try shared
    if saved.disputed_sections().is_empty() { return none }
  }

  if shared is some((saved, seat)) {
    paragraphs.append(reminders.about_approval(saved, seat) + reminders.about_disputes(saved))
  }

  if access.own_balance(db, reader, email.side_id) is some(owed) {
    paragraphs.push("Your balance: {billing.balance_in_words(owed)}")
  }

  paragraphs.join("\n\n")
}

// For a reader who has approved again, and would otherwise think that they still have to.
fn without_clearing(news: Str) -> Text {
  deed = news.strip_suffix("{cleared_approvals}.") else return news
  "{deed}."
}
