// What a side's customers, and the farmers, can ask about its money.
import server/backend { User }
import ../share/billing { Usd }
import ../share/seats { Pair, Seat }
import ./access
import ./account
import ./bill { Bill, ListedPayment, SideBalances, Statement }
import ./roles { Role }
import ./side { Side }
import ./state { State }

// Gives none for a side without prices.
export query get(user: User, db: State, id: Text) -> Bill? {
  claim if succeeds {
    db.side(id) is some(stored)
      and if result is some(shown) {
        shown.prices == stored.prices
          and shown.weight == stored.weight
          and shown.charges == stored.charges()
          and shown.is_billed == (stored.weight is not none and stored.locked_at is not none)
          and is_statement(db, user, id, stored, :first, shown.statements.first)
          and is_statement(db, user, id, stored, :second, shown.statements.second)
      } else {
        stored.prices is none
      }
  }

  saved = access.visible_side(db, user, id)
  Bill {
    prices: try saved.prices,
    weight: saved.weight,
    weight_revision: saved.weight_revision,
    charges: saved.charges(),
    is_billed: saved.is_billed(),
    statements: Pair {
      first: statement(db, user, id, saved, :first),
      second: statement(db, user, id, saved, :second),
    },
  }
}

// Has each side that the user may see, and that has a bill.
export query balances(user: User, db: State) -> List<SideBalances> {
  billed = access.visible_sides(db, user).filter(((_, saved)) => saved.is_billed())
  billed.map(((id, saved)) => SideBalances {
    side_id: id,
    balances: Pair {
      first: balance(db, user, id, saved, :first),
      second: balance(db, user, id, saved, :second),
    },
  })
}

// This goes by the balances that the user may see, so for a customer it's just their own. If it
// went by both, one who had paid could tell whether the other has.
pub fn is_paid_up(db: State, user: User, id: Str, saved: Side) -> Bool {
  claim result == has_nothing_left(db, user, id, saved)

  if not saved.is_billed() { return false }
  shown = Seat.all.filter_map(seat => balance(db, user, id, saved, seat))
  not shown.is_empty() and shown.all(owed => owed == 0)
}

fn balance(db: State, user: User, id: Str, saved: Side, seat: Seat) -> Usd? {
  claim if may_see(user, saved, seat) {
    saved.has_balance(seat, db.ledger(id, saved.customer_ids.at(seat)), result)
  } else {
    result is none
  }

  saved.balance(seat, try access.read_ledger(db, user, id, saved.customer_ids.at(seat)))
}

fn statement(db: State, user: User, id: Str, saved: Side, seat: Seat) -> Statement? {
  claim is_statement(db, user, id, saved, seat, result)

  paid = try access.read_ledger(db, user, id, saved.customer_ids.at(seat))
  payments = paid.payments.map(it => ListedPayment {
    kind: it.kind,
    amount: it.amount,
    note: it.note,
    recorded_by: account.name_of(db, it.farmer_id),
    at: it.at,
  })

  Statement { payments, paid: paid.held(), balance: saved.balance(seat, paid) }
}

// ## What the claims mean

spec fn may_see(user: User, saved: Side, seat: Seat) -> Bool {
  user.role >= Role.farmer.rank() or user.id == saved.customer_ids.at(seat)
}

// There's a bill, and each balance that the user may see is zero. A stranger sees neither.
pub spec fn has_nothing_left(db: State, user: User, id: Str, saved: Side) -> Bool {
  (any seat: Seat { may_see(user, saved, seat) }) and every seat: Seat {
    not may_see(user, saved, seat)
      or saved.has_balance(seat, db.ledger(id, saved.customer_ids.at(seat)), Usd(0))
  }
}

// It's shown just to that customer and the farmers, with each of their payments and their balance.
spec fn is_statement(
  db: State,
  user: User,
  id: Str,
  saved: Side,
  seat: Seat,
  shown: Statement?,
) -> Bool {
  listed = shown else return not may_see(user, saved, seat)
  paid = db.ledger(id, saved.customer_ids.at(seat))
  may_see(user, saved, seat)
    and saved.has_balance(seat, paid, listed.balance)
    and listed.payments.size == paid.payments.size
    and every i, payment in paid.payments {
      listed.payments[i].kind == payment.kind and listed.payments[i].amount == payment.amount
    }
}
