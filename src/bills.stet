// What a side's customers, and the farmers, can ask about its money.
import server/backend { User }
import ../share/seats { Pair, Seat }
import ./access
import ./account
import ./bill { Bill, ListedPayment, Statement }
import ./side { Side }
import ./state { State }

// Gives none for a side without prices.
export query get(user: User, db: State, id: Text) -> Bill? {
  saved = access.visible_side(db, user, id)
  Bill {
    prices: try saved.prices,
    weight: saved.weight,
    weight_revision: saved.weight_revision,
    charges: saved.charges(),
    is_final: saved.is_billed(),
    statements: Pair {
      first: statement(db, user, id, saved, :first),
      second: statement(db, user, id, saved, :second),
    },
  }
}

fn statement(db: State, user: User, id: Str, saved: Side, seat: Seat) -> Statement? {
  paid = try access.read_ledger(db, user, id, saved.customer_ids.at(seat))
  payments = paid.payments.map(it => ListedPayment {
    kind: it.kind,
    amount: it.amount,
    note: it.note,
    recorded_by: account.name_of(db, it.farmer_id),
    at: it.at,
  })

  Statement { payments, paid: paid.held(), balance: saved.balance(seat, paid) }
}
