// A side's messages, mixed with a record of what's been decided. Its two customers and the farmers
// can read and write them.
import calls
import server/backend { Tx, User }
import server/private_rows { Private }
import ../share/seats { Seat }
import ./access
import ./account
import ./event { Event, Happening, Message, max_entries_each }
import ./side { Side }
import ./side_mail
import ./state { State }

// Anyone can choose any name, so `author_seat` says who wrote it. That's none for the farm.
pub data Entry {
  key id: Text,
  author: Text,
  author_seat: Seat?,
  at: Moment,
  phrase: Text,
  message: Text?,
}

// `has_older` says that there are entries before the last one here.
pub data Conversation { entries: List<Entry>, has_older: Bool }

const max_shown = 200

// Gives the newest entries first.
export query latest(user: User, db: State, id: Text) -> Conversation {
  discussed = access.visible_side(db, user, id)
  var entries = access.latest_events(db, user, id, max_shown + 1).map(((event_id, saved)) => Entry {
    id: event_id,
    author: account.name_of(db, saved.author_id),
    author_seat: discussed.seat_of(saved.author_id),
    at: saved.at,
    phrase: saved.happening.phrase(),
    message: if saved.happening is :wrote(text) { text } else { none },
  })

  has_older = entries.size > max_shown
  entries.truncate(max_shown)
  Conversation { entries, has_older }
}

export mutation write(user: User, edit db: State, edit tx: Tx, id: Text, message: Message) {
  saved = access.visible_side(db, user, id)
  if not has_room(db, id, tx.user_id) {
    fail calls.invalid(
      "You've added {max_entries_each} entries here, which is the most that one person can."
    )
  }

  record(edit db, edit tx, id, saved, :wrote(message))
}

// Adds what the caller did to the conversation, and tells the others. A decision is never refused
// for lack of room, so once the caller has none left, the others are only told.
pub fn record(edit db: State, edit tx: Tx, side_id: Str, saved: Side, happening: Happening) {
  if has_room(db, side_id, tx.user_id) {
    happened = Event { author_id: tx.user_id, at: tx.now, happening }
    db.events.insert((side_id, tx.new_id()), Private(side_id, happened))
  }

  side_mail.announce(edit tx, side_id, saved, happening)
}

fn has_room(db: State, side_id: Str, author_id: Str) -> Bool {
  db.events.count_by(it => it.author, (side_id, author_id)) < max_entries_each
}
