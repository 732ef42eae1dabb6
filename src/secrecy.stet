// Proofs that a side is hidden from all but its customers and the farmers. Nothing calls these.
// Each asks a query, removes a side that the user may not see, and asks again. The answers are the
// same, even if they're refusals, so they don't tell what's in that side, or that it exists.
import server/backend { User }
import ./access
import ./conversation
import ./sides
import ./state { State }

pub fn sheet_is_hidden(
  edit db: State,
  user: User,
  hidden_id: Text,
  asked_id: Text,
) -> ProofOnly<Bool> fails nothing {
  claim result

  if not is_hidden(db, user, hidden_id) { return proof_only(true) }
  before = answer(() => sides.get(user, db, asked_id))
  db.sides.remove(hidden_id)
  after = answer(() => sides.get(user, db, asked_id))
  proof_only(identical(before, after))
}

// This only asks about the hidden side itself.
pub fn conversation_is_hidden(edit db: State, user: User, hidden_id: Text) -> ProofOnly<Bool>
    fails nothing {
  claim result

  if not is_hidden(db, user, hidden_id) { return proof_only(true) }
  before = answer(() => conversation.latest(user, db, hidden_id))
  db.sides.remove(hidden_id)
  after = answer(() => conversation.latest(user, db, hidden_id))
  proof_only(identical(before, after))
}

fn is_hidden(db: State, user: User, id: Str) -> Bool {
  db.sides.get(id) is some(stored) and access.read_side(user, stored) is none
}

type Answer<T, E> = replied(T) | refused(E)

fn answer<T, E>(ask: fn() -> T fails E) -> Answer<T, E> {
  :replied(ask() catch failure { return :refused(failure) })
}
