// What only a farmer can call about a side, and what's claimed of each call. The work is done in
// opening, agreement, bookkeeping, section_update and final_sheet. The exports stay together since
// this file's name is in their addresses, which pages that are open during a deploy go on calling.
import calls { Edit, Seen }
import server/backend { Staff, Tx, User }
import server/private_rows { Private }
import ../share/billing { Amount, PaymentKind, Prices, Weight }
import ../share/cuts { Note }
import ../share/seats { Pair }
import ./access
import ./agreement
import ./bookkeeping { PaymentsVersion, PricesVersion, WeightVersion, is_recorded }
import ./conversation
import ./final_sheet { FinalSheet, Printout }
import ./ledger { Payment }
import ./opening
import ./section_update { Basis, Preview, digest_of }
import ./side { Details, Side }
import ./side_mail
import ./side_rules
import ./sides
import ./state { State }
import ./summary { Summary }

// ## Opening, editing and removing

// Returns the new side's id. Its first tie favors the first customer.
export mutation open_side(
  _farmer: Staff,
  edit db: State,
  edit tx: Tx,
  details: Details,
  first_id: Text,
  second_id: Text,
  prices: Prices? = none,
) -> Text {
  opened = opening.new_side(db, tx, details, Pair { first: first_id, second: second_id }, prices)
  id = tx.new_id()
  db.sides.insert(id, Private(id, opened))
  conversation.record(edit db, edit tx, id, opened, :opened)
  id
}

// The details aren't part of what the customers approve, so this leaves their approvals alone.
export mutation update_details(
  farmer: Staff,
  edit db: State,
  edit tx: Tx,
  id: Text,
  change: Edit<Details>,
) -> Details {
  claim db.sides.differs_only_at(old db.sides, id)
  claim if succeeds {
    (old db).side(id) is some(before)
      and before.locked_at is none
      and db.side(id) == Side { ..before, details: result }
  }

  var saved = access.visible_side(db, User.of_staff(farmer), id)
  agreement.check_unlocked(saved)
  details = change.over(saved.details)
  if details.butcher_date != saved.details.butcher_date {
    opening.check_not_past(details.butcher_date, tx.now)
  }

  saved.details = details
  sides.save(edit db, edit tx, id, saved, :updated_details)
  details
}

// `seen` keeps a farmer from throwing away an approval that they haven't seen.
export mutation remove_side(farmer: Staff, edit db: State, edit tx: Tx, seen: Seen<Summary>) {
  (user, id) = (User.of_staff(farmer), seen.value.id)
  removed = access.visible_side(db, user, id)
  agreement.check_unlocked(removed)
  seen.check_unchanged(Summary(db, user, id, removed))
  bookkeeping.remove_payments(edit db, user, id, removed)
  db.sides.remove(id)
  _ = db.events.remove_range(:under(id))
  side_mail.announce_removal(edit tx, id, removed)
}

// ## Money

export mutation set_prices(
  farmer: Staff,
  edit db: State,
  edit tx: Tx,
  seen: Seen<PricesVersion>,
  prices: Prices,
) {
  claim db.sides.differs_only_at(old db.sides, seen.value.side_id)
  claim if succeeds {
    ((old db).side(seen.value.side_id), db.side(seen.value.side_id)) is (some(before), some(after))
      and (seen.value.price_revision == before.price_revision or after == before)
      and agreement.is_repriced(before, after, prices)
  }

  id = seen.value.side_id
  var saved = access.visible_side(db, User.of_staff(farmer), id)
  was = saved.prices
  agreement.set_prices(edit saved, seen.value.price_revision, prices)
  sides.save(edit db, edit tx, id, saved, :priced(was, prices))
}

export mutation set_weight(
  farmer: Staff,
  edit db: State,
  edit tx: Tx,
  seen: Seen<WeightVersion>,
  weight: Weight,
) {
  claim db.sides.differs_only_at(old db.sides, seen.value.side_id)
  claim if succeeds {
    ((old db).side(seen.value.side_id), db.side(seen.value.side_id)) is (some(before), some(after))
      and (seen.value.weight_revision == before.weight_revision or after == before)
      and agreement.is_reweighed(before, after, weight)
  }

  id = seen.value.side_id
  var saved = access.visible_side(db, User.of_staff(farmer), id)
  was = saved.weight
  agreement.set_weight(edit saved, seen.value.weight_revision, weight)
  sides.save(edit db, edit tx, id, saved, :weighed(was, weight))
}

// This is neither listed in the conversation nor emailed, since the other customer would see it.
export mutation record_payment(
  farmer: Staff,
  edit db: State,
  edit tx: Tx,
  seen: Seen<PaymentsVersion>,
  kind: PaymentKind,
  amount: Amount,
  note: Note,
) {
  claim identical(db.sides, old db.sides) and identical(db.events, old db.events)
  claim if succeeds {
    db.side(seen.value.side_id) is some(stored)
      and db.ledgers.differs_only_at(
        old db.ledgers,
        (seen.value.side_id, stored.customer_ids.at(seen.value.seat)),
      )
      and is_recorded(
        (old db).ledger(seen.value.side_id, stored.customer_ids.at(seen.value.seat)),
        db.ledger(seen.value.side_id, stored.customer_ids.at(seen.value.seat)),
        seen.value.payment_count,
        Payment { kind, amount, note, farmer_id: old tx.user_id, at: old tx.now },
      )
  }

  payment = Payment { kind, amount, note, farmer_id: tx.user_id, at: tx.now }
  bookkeeping.record_payment(edit db, User.of_staff(farmer), seen.value, payment)
}

// ## A newer cut list

export query has_newer_cut_list(farmer: Staff, db: State, id: Text) -> Bool {
  section_update.is_offered(db, access.visible_side(db, User.of_staff(farmer), id))
}

export query preview_cut_list(farmer: Staff, db: State, id: Text) -> Preview {
  claim if succeeds {
    result.basis.digest == digest_of(result.before, result.after)
  }

  user = User.of_staff(farmer)
  section_update.preview(db, user, id, access.visible_side(db, user, id))
}

export mutation use_current_cut_list(
  farmer: Staff,
  edit db: State,
  edit tx: Tx,
  seen: Seen<Basis>,
) {
  claim db.sides.differs_only_at(old db.sides, seen.value.side.id)
  claim if succeeds {
    ((old db).side(seen.value.side.id), db.side(seen.value.side.id)) is (some(before), some(after))
      and digest_of(before.lines, after.lines) == seen.value.digest
      and before.approvals.first == seen.value.side.customers.first.approved_at
      and before.approvals.second == seen.value.side.customers.second.approved_at
      and agreement.is_revised(before, after)
  }

  // The proof of State.rules needs this for "a side has at least one section" and "nobody ranks for
  // someone else".
  claim if succeeds {
    ((old db).side(seen.value.side.id), db.side(seen.value.side.id)) is (some(before), some(after))
      and after.lines.size > 0
      and side_rules.rankings_stand(before, after, :first)
      and side_rules.rankings_stand(before, after, :second)
  }

  (user, id) = (User.of_staff(farmer), seen.value.side.id)
  updated = section_update.confirm(db, user, access.visible_side(db, user, id), seen)
  sides.save(edit db, edit tx, id, updated, :updated_sections)
}

// ## The butcher's sheet

export query butcher_sheet(farmer: Staff, db: State, id: Text) -> FinalSheet {
  claim if succeeds {
    db.side(id) is some(stored)
      and result.orders == final_sheet.orders(stored)
      and result.revision == stored.revision
      and result.has_prices == (stored.prices is not none)
      and result.side.details == stored.details
      and if stored.locked_names is none {
        result.side.has_current_names(db, stored)
      } else {
        stored.locked_names == result.side.names()
      }
  }

  user = User.of_staff(farmer)
  FinalSheet(db, user, id, access.visible_side(db, user, id))
}

export mutation lock(farmer: Staff, edit db: State, edit tx: Tx, seen: Seen<Printout>) {
  claim db.sides.differs_only_at(old db.sides, seen.value.side.id)
  claim if succeeds {
    (old db).side(seen.value.side.id) is some(before)
      and before.revision == seen.value.revision
      and before.details == seen.value.side.details
      and db.side(seen.value.side.id)
        == Side { ..before, locked_at: old tx.now, locked_names: seen.value.side.names() }
  }

  (user, id) = (User.of_staff(farmer), seen.value.side.id)
  var saved = access.visible_side(db, user, id)
  final_sheet.lock(db, user, edit saved, seen, tx.now)
  sides.save(edit db, edit tx, id, saved, :locked)
}
