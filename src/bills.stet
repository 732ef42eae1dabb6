// What a side's customers, and the farmers, can ask about its money.
import server/backend { User }
import ../share/billing { Usd }
import ../share/seats { Pair, Seat }
import ./access
import ./account
import ./bill { Bill, ListedPayment, SideBalances, Statement }
import ./side { Side }
import ./state { State }

// Gives none for a side without prices.
export query get(user: User, db: State, id: Text) -> Bill? {
  saved = access.visible_side(db, user, id)
  Bill {
    prices: try saved.prices,
    weight: saved.weight,
    weight_revision: saved.weight_revision,
    charges: saved.charges(),
    is_final: saved.is_billed(),
    statements: Pair {
      first: statement(db, user, id, saved, :first),
      second: statement(db, user, id, saved, :second),
    },
  }
}

// Has each side that the user may see, and that has a bill.
export query balances(user: User, db: State) -> List<SideBalances> {
  billed = access.visible_sides(db, user).filter(((_, saved)) => saved.is_billed())
  billed.map(((id, saved)) => SideBalances {
    side_id: id,
    balances: Pair {
      first: balance(db, user, id, saved, :first),
      second: balance(db, user, id, saved, :second),
    },
  })
}

fn balance(db: State, user: User, id: Str, saved: Side, seat: Seat) -> Usd? {
  saved.balance(seat, try access.read_ledger(db, user, id, saved.customer_ids.at(seat)))
}

fn statement(db: State, user: User, id: Str, saved: Side, seat: Seat) -> Statement? {
  paid = try access.read_ledger(db, user, id, saved.customer_ids.at(seat))
  payments = paid.payments.map(it => ListedPayment {
    kind: it.kind,
    amount: it.amount,
    note: it.note,
    recorded_by: account.name_of(db, it.farmer_id),
    at: it.at,
  })

  Statement { payments, paid: paid.held(), balance: saved.balance(seat, paid) }
}
