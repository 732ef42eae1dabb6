// Proofs that a side is hidden from all but its customers and the farmers, and a customer's
// payments from all but them and the farmers. Nothing calls these. Each asks a query, removes a row
// that the user may not see, and asks again. The answers are the same, even if they're refusals, so
// they don't tell what's in that row, or that it exists.
import server/backend { User }
import ./access
import ./bills
import ./conversation
import ./roles { Role }
import ./sides
import ./state { State }
import ./summary { Summary }

pub fn sheet_is_hidden(
  edit db: State,
  user: User,
  hidden_id: Text,
  asked_id: Text,
) -> ProofOnly<Bool> fails nothing {
  claim result

  if not is_hidden(db, user, hidden_id) { return proof_only(true) }
  before = answer(() => sides.get(user, db, asked_id))
  db.sides.remove(hidden_id)
  after = answer(() => sides.get(user, db, asked_id))
  proof_only(identical(before, after))
}

// This only asks about the hidden side itself.
pub fn conversation_is_hidden(edit db: State, user: User, hidden_id: Text) -> ProofOnly<Bool>
    fails nothing {
  claim result

  if not is_hidden(db, user, hidden_id) { return proof_only(true) }
  before = answer(() => conversation.latest(user, db, hidden_id))
  db.sides.remove(hidden_id)
  after = answer(() => conversation.latest(user, db, hidden_id))
  proof_only(identical(before, after))
}

pub fn bill_is_hidden(
  edit db: State,
  user: User,
  hidden_id: Text,
  asked_id: Text,
) -> ProofOnly<Bool> fails nothing {
  claim result

  if not is_hidden(db, user, hidden_id) { return proof_only(true) }
  before = answer(() => bills.get(user, db, asked_id))
  db.sides.remove(hidden_id)
  after = answer(() => bills.get(user, db, asked_id))
  proof_only(identical(before, after))
}

// `key` is a side's id, and then a customer's.
pub fn payments_are_hidden_on_bills(
  edit db: State,
  user: User,
  key: (Text, Text),
  asked_id: Text,
) -> ProofOnly<Bool> fails nothing {
  claim result

  if user.role >= Role.farmer.rank() or user.id == key.1 { return proof_only(true) }
  before = answer(() => bills.get(user, db, asked_id))
  db.ledgers.remove(key)
  after = answer(() => bills.get(user, db, asked_id))
  proof_only(identical(before, after))
}

pub fn payments_are_hidden_in_balances(
  edit db: State,
  user: User,
  key: (Text, Text),
) -> ProofOnly<Bool> fails nothing {
  claim result

  if user.role >= Role.farmer.rank() or user.id == key.1 { return proof_only(true) }
  before = answer(() => bills.balances(user, db))
  db.ledgers.remove(key)
  after = answer(() => bills.balances(user, db))
  proof_only(identical(before, after))
}

// A side's status doesn't give them away.
pub fn payments_are_hidden_on_sheets(
  edit db: State,
  user: User,
  key: (Text, Text),
  asked_id: Text,
) -> ProofOnly<Bool> fails nothing {
  claim result

  if user.role >= Role.farmer.rank() or user.id == key.1 { return proof_only(true) }
  before = answer(() => sides.get(user, db, asked_id))
  db.ledgers.remove(key)
  after = answer(() => sides.get(user, db, asked_id))
  proof_only(identical(before, after))
}

// Nor do the statuses in the list of sides, or its order.
pub fn payments_are_hidden_in_list_of_sides(
  edit db: State,
  user: User,
  key: (Text, Text),
) -> ProofOnly<Bool> fails nothing {
  claim result

  if user.role >= Role.farmer.rank() or user.id == key.1 { return proof_only(true) }
  before = answer(() => sides.list(user, db))
  db.ledgers.remove(key)
  after = answer(() => sides.list(user, db))

  // The same sides are listed, and each has the same summary.
  spec seen = access.visible_sides(db, user)
  prove identical(access.visible_sides(old db, user), seen)
  prove every entry in seen {
    identical(Summary(old db, user, entry.0, entry.1), Summary(db, user, entry.0, entry.1))
  }

  prove identical(
    seen.map(((id, saved)) => Summary(old db, user, id, saved)),
    seen.map(((id, saved)) => Summary(db, user, id, saved)),
  )
  proof_only(identical(before, after))
}

fn is_hidden(db: State, user: User, id: Str) -> Bool {
  db.sides.get(id) is some(stored) and access.read_side(user, stored) is none
}

type Answer<T, E> = replied(T) | refused(E)

fn answer<T, E>(ask: fn() -> T fails E) -> Answer<T, E> {
  :replied(ask() catch failure { return :refused(failure) })
}
