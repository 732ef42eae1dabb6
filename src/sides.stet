// What a side's customers can call. Farmers can call the queries too.
import calls { Seen }
import server/backend { Tx, User }
import server/private_rows { Private }
import ./access
import ./agreement
import ./matching { Ranking }
import ./sheet { Sheet, Version }
import ./state { State }
import ./summary { Summary }

// The open sides come first, starting with the soonest. Then come the locked ones, latest first.
export query list(user: User, db: State) -> List<Summary> {
  by_date = access.visible_sides(db, user)
    .map(((id, saved)) => Summary(db, user, id, saved))
    .sorted_by(it => it.details.butcher_date)
  by_date.filter(it => it.stage != :locked) + by_date.filter(it => it.stage == :locked).reversed()
}

export query get(user: User, db: State, id: Text) -> Sheet {
  saved = access.visible_side(db, user, id)
  Sheet(saved, Summary(db, user, id, saved))
}

export mutation rank(
  user: User,
  edit db: State,
  id: Text,
  section_id: Text,
  was: Ranking,
  ranking: Ranking,
) {
  var saved = access.visible_side(db, user, id)
  seat = access.own_seat(user, saved)
  agreement.rank(edit saved, seat, section_id, was, ranking)
  db.sides.put(id, Private(id, saved))
}

export mutation approve(user: User, edit db: State, edit tx: Tx, seen: Seen<Version>) {
  id = seen.value.side_id
  var saved = access.visible_side(db, user, id)
  seat = access.own_seat(user, saved)
  agreement.approve(edit saved, seat, seen.value.revision, tx.now)
  db.sides.put(id, Private(id, saved))
}

export mutation withdraw_approval(user: User, edit db: State, id: Text) {
  var saved = access.visible_side(db, user, id)
  seat = access.own_seat(user, saved)
  agreement.withdraw_approval(edit saved, seat)
  db.sides.put(id, Private(id, saved))
}
