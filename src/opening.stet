// What a side needs before it's opened: a cut list, two customers and a date that's still to come.
import calls
import time
import server/backend { Tx }
import ../share/billing { Prices }
import ../share/seats { Pair }
import ./cut_list
import ./side { Details, Side }
import ./state { State }

pub fn new_side(
  db: State,
  tx: Tx,
  details: Details,
  customer_ids: Pair<Text>,
  prices: Prices?,
) -> Side {
  check_not_past(details.butcher_date, tx.now)
  check_can_share(tx, customer_ids.first, field: "first_id")
  check_can_share(tx, customer_ids.second, field: "second_id")
  if customer_ids.first == customer_ids.second {
    fail calls.invalid("Choose two different customers.", field: "second_id")
  }

  Side { details, customer_ids, lines: cut_list.blank_lines(db), prices }
}

fn check_can_share(tx: Tx, member_id: Str, field: Str) {
  if tx.members.get(member_id)?.disabled != false {
    fail calls.invalid("That account has been removed or disabled.", field: field)
  }
}

// The server doesn't know the farm's time zone, so a day has passed once it's over everywhere.
pub fn check_not_past(day: time.Date, now: Moment) {
  if day < time.date(now - 12h) {
    fail calls.invalid("That date has already passed.", field: "butcher_date")
  }
}
