// What a side's customers can call. Farmers can call the queries too.
import calls { Seen }
import server/backend { Tx, User }
import server/private_rows { Private }
import ../share/billing { Prices }
import ./access
import ./agreement
import ./conversation
import ./event { Happening }
import ./matching { Ranking }
import ./sheet { Sheet, Version }
import ./side { Side }
import ./side_mail
import ./side_rules
import ./state { State }
import ./summary { Summary }

export query list(user: User, db: State) -> List<Summary> {
  claim if succeeds {
    every listed in result {
      db.side(listed.id) is some(stored)
        and listed.has_stage_of(db, user, stored)
        and listed.has_current_names(db, stored)
    }
  }

  in_order(access.visible_sides(db, user).map(((id, saved)) => Summary(db, user, id, saved)))
}

// The open sides come first, starting with the soonest. Then come those with the butcher, and then
// those that are paid up, each with the latest first.
fn in_order(summaries: [Summary]) -> List<Summary> {
  claim every listed in result {
    any given in summaries { identical(given, listed) }
  }

  by_date = summaries.sorted_by(it => it.details.butcher_date)
  by_date.filter(it => not it.stage.is_locked)
    + by_date.filter(it => it.stage is :locked).reversed()
    + by_date.filter(it => it.stage is :paid_up).reversed()
}

export query get(user: User, db: State, id: Text) -> Sheet {
  claim if succeeds {
    db.side(id) is some(stored)
      and result.shows(stored)
      and result.side.id == id
      and result.side.has_stage_of(db, user, stored)
      and result.side.has_current_names(db, stored)
  }

  saved = access.visible_side(db, user, id)
  Sheet(saved, Summary(db, user, id, saved))
}

export mutation rank(
  user: User,
  edit db: State,
  edit tx: Tx,
  id: Text,
  section_id: Text,
  was: Ranking,
  ranking: Ranking,
) {
  claim db.sides.differs_only_at(old db.sides, id)
  claim if succeeds {
    ((old db).side(id), db.side(id)) is (some(before), some(after))
      and before.seat_of(user.id) is some(own)
      and agreement.can_rank(before, own, section_id, was, ranking)
      and agreement.is_reranked(before, after, own, section_id, ranking)
  }

  // The proof of State.rules needs this for "a conversation is never edited", "nobody writes in
  // someone else's name" and "nobody goes over their share of a conversation".
  claim if succeeds { state.only_adds_own_entries(old db, db, old tx.user_id) }

  var saved = access.visible_side(db, user, id)
  (seat, old_approvals) = (access.own_seat(user, saved), saved.approvals)

  // The other customer is told if this section is newly in dispute. The side's stage can't show
  // that, since another section may be in dispute already.
  was_disputed = saved.is_section_disputed(section_id)
  section_name = agreement.rank(edit saved, seat, section_id, was, ranking)
  db.sides.put(id, Private(id, saved))

  // Either way the other customer gets an email, which names any section with no common choice.
  if saved.approvals != old_approvals {
    conversation.record(edit db, edit tx, id, saved, :reranked(section_name))
  } else if saved.is_section_disputed(section_id) and not was_disputed {
    side_mail.announce_dispute(edit tx, id, saved, saved.customer_ids.at(seat.other()))
  }
}

// Here and in `withdraw_approval`, `decision_count` is the caller's own, as their screen had it.
// `prices` are those that it showed.
export mutation approve(
  user: User,
  edit db: State,
  edit tx: Tx,
  seen: Seen<Version>,
  decision_count: Int,
  prices: Prices? = none,
) {
  claim db.sides.differs_only_at(old db.sides, seen.value.side_id)
  claim if succeeds {
    ((old db).side(seen.value.side_id), db.side(seen.value.side_id)) is (some(before), some(after))
      and before.revision == seen.value.revision
      and before.prices == prices
      and before.seat_of(user.id) is some(own)
      and after.approvals.at(own) is not none
      and (decision_count == before.decision_counts.at(own) or after == before)
      and agreement.changes_only_approval(before, after, own)
  }

  // The proof of State.rules needs this for "each approval and withdrawal is counted", and its last
  // line for "an approval records the orders that it's for".
  claim if succeeds {
    ((old db).side(seen.value.side_id), db.side(seen.value.side_id)) is (some(before), some(after))
      and side_rules.decisions_are_counted(before, after)
      and (side_rules.approvals_are_current(after) or not side_rules.approvals_are_current(before))
  }

  id = seen.value.side_id
  var saved = access.visible_side(db, user, id)
  seat = access.own_seat(user, saved)
  agreement.approve(edit saved, seat, seen.value.revision, prices, decision_count, tx.now)
  save(edit db, edit tx, id, saved, :approved)
}

export mutation withdraw_approval(
  user: User,
  edit db: State,
  edit tx: Tx,
  id: Text,
  decision_count: Int,
) {
  claim db.sides.differs_only_at(old db.sides, id)
  claim if succeeds {
    ((old db).side(id), db.side(id)) is (some(before), some(after))
      and before.seat_of(user.id) is some(own)
      and after.approvals.at(own) is none
      and (decision_count == before.decision_counts.at(own) or after == before)
      and agreement.changes_only_approval(before, after, own)
  }

  // The proof of State.rules needs this for "each approval and withdrawal is counted".
  claim if succeeds {
    ((old db).side(id), db.side(id)) is (some(before), some(after))
      and side_rules.decisions_are_counted(before, after)
  }

  var saved = access.visible_side(db, user, id)
  seat = access.own_seat(user, saved)
  agreement.withdraw_approval(edit saved, seat, decision_count)
  save(edit db, edit tx, id, saved, :withdrew)
}

// Saves a side and records what happened to it, unless it's just as it was.
pub fn save(edit db: State, edit tx: Tx, id: Str, changed: Side, happening: Happening) {
  row = Private(id, changed)
  if db.sides.get(id) == row { return }
  db.sides.put(id, row)
  conversation.record(edit db, edit tx, id, changed, happening)
}
