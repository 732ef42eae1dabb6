// What a side's customers can call. Farmers can call the queries too.
import server/backend { User }
import ./access
import ./state { State }
import ./summary { Summary }

// The open sides come first, starting with the soonest. Then come the locked ones, latest first.
export query list(user: User, db: State) -> List<Summary> {
  by_date = access.visible_sides(db, user)
    .map(((id, saved)) => Summary(db, user, id, saved))
    .sorted_by(it => it.details.butcher_date)
  by_date.filter(it => it.stage != :locked) + by_date.filter(it => it.stage == :locked).reversed()
}
