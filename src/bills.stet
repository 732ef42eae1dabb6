// What a side's customers, and the farmers, can ask about its money.
import server/backend { User }
import ./access
import ./bill { Bill }
import ./state { State }

// Gives none for a side without prices.
export query get(user: User, db: State, id: Text) -> Bill? {
  saved = access.visible_side(db, user, id)
  Bill {
    prices: try saved.prices,
    weight: saved.weight,
    weight_revision: saved.weight_revision,
    charges: saved.charges(),
    is_final: saved.is_billed(),
  }
}
