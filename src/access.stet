// Who may see a side, and its payments. Queries and mutations get their rows from these functions,
// since nothing else can look inside one.
import calls
import server/backend { User }
import server/members { Member }
import server/private_rows { Private }
import ../share/billing { Usd }
import ../share/seats { Seat }
import ./event { Event }
import ./ledger { Ledger }
import ./roles { Role }
import ./side { Side }
import ./state { State }

pub fn is_farmer(user: User) -> Bool { user.role >= Role.farmer.rank() }

// Returns none if the user may not see this side.
pub fn read_side(user: User, stored: Private<Side>) -> Side? {
  claim if result is some(shown) {
    user.role >= Role.farmer.rank()
      or user.id == shown.customer_ids.first
      or user.id == shown.customer_ids.second
  }

  saved = try stored.read(private_rows.read_as(stored.owner))
  if is_farmer(user) or saved.seat_of(user.id) is not none { saved } else { none }
}

// A stranger gets the same answer whether or not the side exists.
pub fn visible_side(db: State, user: User, id: Str) -> Side {
  claim succeeds == (db.side(id) is some(found) and not is_stranger(user, found))
  claim if succeeds { db.side(id) is some(found) and identical(found, result) }

  if db.sides.get(id) is some(stored) and read_side(user, stored) is some(saved) { return saved }
  fail calls.not_found("That side has been removed, or isn't yours.")
}

pub fn own_seat(user: User, saved: Side) -> Seat {
  saved.seat_of(user.id)
    else fail calls.forbidden("Only this side's two customers can rank cuts or approve.")
}

// Every side that the user may see, with its id.
pub fn visible_sides(db: State, user: User) -> List<(Text, Side)> {
  claim every entry in result {
    db.side(entry.0) is some(found) and identical(found, entry.1)
  }

  rows = if is_farmer(user) {
    db.sides.all().to_list()
  } else {
    db.sides.all_with_key(it => it.customer, user.id).to_list()
  }

  rows.filter_map(((id, stored)) => (id, try read_side(user, stored)))
}

// A side's newest events, with their ids.
pub fn latest_events(db: State, user: User, side_id: Str, limit: Size) -> List<(Text, Event)> {
  claim if succeeds {
    db.sides.row(side_id) is some(stored) and read_side(user, stored) is not none
  }

  // None of them is from another side.
  claim if succeeds {
    every entry in result {
      db.events.row((side_id, entry.0)) is some(row)
        and row.read(private_rows.read_as(side_id)) == entry.1
    }
  }

  _ = visible_side(db, user, side_id)
  reader = private_rows.read_as(side_id)
  rows = db.events.all().under(side_id).reversed().limit(limit).to_list()
  prove every row in rows {
    row.0.0 == side_id
      and db.events.row((side_id, row.0.1)) is some(found)
      and identical(found, row.1)
  }

  rows.filter_map(((key, stored)) => (key.1, try stored.read(reader)))
}

// One customer's payments for a side. Returns none unless the user is that customer, or a farmer.
pub fn read_ledger(db: State, user: User, side_id: Str, customer_id: Str) -> Ledger? {
  claim (result is none) == (user.role < Role.farmer.rank() and user.id != customer_id)
  claim if result is some(shown) { shown == db.ledger(side_id, customer_id) }

  if not is_farmer(user) and user.id != customer_id { return none }
  stored = db.ledgers.get((side_id, customer_id)) else return Ledger {}
  stored.read(private_rows.read_as(stored.owner))
}

// For an email to this member. Returns none unless they share the side.
pub fn own_side(db: State, member: Member, side_id: Str) -> (Side, Seat)? {
  claim if db.side(side_id) is some(found) and found.seat_of(member.id) is some(own) {
    result is some(shared) and identical(shared.0, found) and shared.1 == own
  } else {
    result is none
  }

  stored = try db.sides.get(side_id)
  saved = try stored.read(private_rows.read_as(stored.owner))
  (saved, try saved.seat_of(member.id))
}

// For an email to this member. Returns none unless they share the side, and it has a bill.
pub fn own_balance(db: State, member: Member, side_id: Str) -> Usd? {
  claim if db.side(side_id) is some(found) and found.seat_of(member.id) is some(own) {
    found.has_balance(own, db.ledger(side_id, member.id), result)
  } else {
    result is none
  }

  (saved, seat) = try own_side(db, member, side_id)
  row = db.ledgers.get((side_id, member.id)) else return saved.balance(seat, Ledger {})
  saved.balance(seat, try row.read(private_rows.read_as(row.owner)))
}

// Whether an email about a side may still go to this member. Once a side is removed, the only ones
// waiting are for its customers.
pub fn may_be_emailed(db: State, member: Member, side_id: Str) -> Bool {
  if member.disabled { return false }
  member.role >= Role.farmer.rank()
    or db.sides.all_with_key(it => it.customer, member.id).keys().has(side_id)
    or not db.sides.has(side_id)
}

spec fn is_stranger(user: User, saved: Side) -> Bool {
  user.role < Role.farmer.rank()
    and user.id != saved.customer_ids.first
    and user.id != saved.customer_ids.second
}
