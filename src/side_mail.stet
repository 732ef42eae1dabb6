// Emails that tell people when something has happened on a side, since they seldom have it open.
import error
import smtp
import server/backend { Tx }
import server/jobs
import server/mail
import server/members { Member }
import ../share/billing
import ../share/seats { Seat }
import ./access
import ./account_mail
import ./event { Happening }
import ./mail_settings { Mailer }
import ./reminders
import ./roles { Role }
import ./side { Side }
import ./state { database, State }
import ./waiting_email { News, WaitingEmail }

// Several changes in a row get one email, about the last that wasn't the reader's own.
const quiet_time = 2m

data Outbox {}

Outbox is jobs.Queue {
  name = "notices"  // Emails that are already waiting are saved under this name.
  Value = WaitingEmail
}

// ## Who is told

// Tells the others what the caller did. `saved` is the side as that left it.
pub fn announce(edit tx: Tx, side_id: Str, saved: Side, happening: Happening) {
  tell_customers(edit tx, side_id, saved, news_of(party_for_customers(tx, saved), happening))

  // A weight is no answer to a customer who has written on a locked side.
  is_locked = saved.locked_at is not none
  if is_locked and happening is :weighed(_, _) { return }

  // After anything else, the side may no longer be ready, or the farm may have answered.
  cancel_for_farmers(edit tx, side_id)
  awaits_answer = is_locked and happening is :wrote(_) and is_from_customer(tx, saved)
  if saved.is_ready() or awaits_answer {
    tell_farmers(edit tx, side_id, saved, news_of(party_for_farmers(tx, saved), happening))
  }
}

pub fn announce_removal(edit tx: Tx, side_id: Str, removed: Side) {
  news = News { sentence: "{party_for_customers(tx, removed)} removed this side." }
  tell_customers(edit tx, side_id, removed, news)
  cancel_for_farmers(edit tx, side_id)
}

// Tells a customer that the other's ranking has left a section with no common choice. Any news that
// was waiting for them goes in the same email.
pub fn announce_dispute(edit tx: Tx, side_id: Str, saved: Side, member_id: Str) {
  news = Outbox {}.first_for(tx, customer_owner(member_id, side_id))?.value.news
  replace_waiting(edit tx, WaitingEmail { member_id, side_id, title: saved.details.title, news })
}

// The caller's own waiting email stays, since it's about what someone else did.
fn tell_customers(edit tx: Tx, side_id: Str, saved: Side, news: News) {
  title = saved.details.title
  for member_id in [saved.customer_ids.first, saved.customer_ids.second] {
    if member_id == tx.user_id { continue }
    replace_waiting(edit tx, WaitingEmail { member_id, side_id, title, news })
  }
}

// A farmer who shares the side is told as its customer, and not here.
fn tell_farmers(edit tx: Tx, side_id: Str, saved: Side, news: News) {
  title = saved.details.title
  for member_id in farmer_ids(tx) {
    if member_id == tx.user_id or saved.seat_of(member_id) is not none { continue }
    Outbox {}.add(edit tx, farmers_owner(side_id), WaitingEmail { member_id, side_id, title, news })
  }
}

fn cancel_for_farmers(edit tx: Tx, side_id: Str) {
  Outbox {}.remove_for(edit tx, farmers_owner(side_id))
}

// A customer has at most one email waiting for each side.
fn replace_waiting(edit tx: Tx, email: WaitingEmail) {
  owner = customer_owner(email.member_id, email.side_id)
  Outbox {}.remove_for(edit tx, owner)
  Outbox {}.add(edit tx, owner, email)
}

// The outbox finds and removes emails by their owner.
fn customer_owner(member_id: Str, side_id: Str) -> Text { "{member_id} {side_id}" }
fn farmers_owner(side_id: Str) -> Text { "farmers {side_id}" }

fn is_from_customer(tx: Tx, saved: Side) -> Bool { saved.seat_of(tx.user_id) is not none }

fn farmer_ids(tx: Tx) -> List<Text> {
  tx.members.list().items
    .filter(member => member.role >= Role.farmer.rank())
    .map(member => member.id)
}

// ## What they're told

fn news_of(party: Str, happening: Happening) -> News {
  News {
    sentence: "{party} {happening.phrase()}.",
    once_approved: happening.phrase_once_approved().map(phrase => "{party} {phrase}."),
  }
}

// People choose their own names, so an email only says which party the caller is.
fn party_for_customers(tx: Tx, saved: Side) -> Text {
  if is_from_customer(tx, saved) { "The other customer" } else { "The farm" }
}

fn party_for_farmers(tx: Tx, saved: Side) -> Text {
  if is_from_customer(tx, saved) { "A customer" } else { "The farm" }
}

// All but the news is as of sending, since the side may have changed while the email waited.
fn body_for(db: State, reader: Member, email: WaitingEmail, shared: (Side, Seat)?) -> Text {
  var paragraphs = List<Text>()
  if email.news is some(news) {
    has_approved = shared is some((saved, seat)) and saved.approvals.at(seat) is not none
    var opening = if has_approved { news.once_approved else news.sentence } else { news.sentence }
    if is_in_ready_index(db, email.side_id) { opening += " This side is ready for the butcher." }
    paragraphs.push(opening)
  }

  if shared is some((saved, seat)) {
    paragraphs.append(reminders.about_approval(saved, seat) + reminders.about_disputes(saved))
  }

  if access.own_balance(db, reader, email.side_id) is some(owed) {
    paragraphs.push("Your balance: {billing.balance_in_words(owed)}")
  }

  paragraphs.join("\n\n")
}

// The index has the answer of `Side.is_ready`. Sending can't ask the side itself for a farmer's
// email, since it may only look inside a side that the reader shares.
fn is_in_ready_index(db: State, side_id: Str) -> Bool {
  db.sides.count_by(it => it.ready, side_id) > 0
}

// ## Sending

// Sends the emails until the server stops. account_mail logs what's wrong with the settings.
pub fn send_all() {
  (mailer, site_url) = account_mail.read_settings() catch _ { return }
  Outbox {}.run_calls(database, :one_peer, job => {
    time_left = job.added_at + quiet_time - Clock.now()
    if time_left > 0s { fail jobs.again_in(time_left) }
    send(mailer, site_url, job.value, job.idempotency_key)
  })
}

fn send(mailer: Mailer, site_url: Href, email: WaitingEmail, key: Str) {
  member = database.members().get(email.member_id) else return
  body = {
    db = database.state()  // This block lets go of it before the wait for the relay.
    if not access.may_be_emailed(db, member, email.side_id) { return }
    shared = access.own_side(db, member, email.side_id)
    if not has_anything_to_tell(email, shared) { return }
    body_for(db, member, email, shared)
  }

  address =
    smtp.Address.parse_international(member.name) else fail jobs.give_up(error.other("bad address"))
  link: Href = "{site_url}/sides/{email.side_id}"
  message = smtp.Mail {
    sender: smtp.Mailbox { name: "", address: mailer.sender },
    to: [smtp.Mailbox { name: "", address }],
    subject: "News about a side of beef",
    text: "{email.title}\n\n{body}\n\n{link}\n",
  }

  jobs.require_sent(mail.try_send_smtp(mailer.relay, key, message))
}

// `shared` is the side and the reader's seat, if they're one of its customers. An email without
// news is only about disputes, which may have been settled while it waited.
fn has_anything_to_tell(email: WaitingEmail, shared: (Side, Seat)?) -> Bool {
  if email.news is not none { return true }
  shared is some((saved, _)) and not saved.disputed_sections().is_empty()
}
