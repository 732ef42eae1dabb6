// What the page is told about where a side stands.
import server/backend { User }
import ../share/seats { Pair, Seat }
import ../share/stage { Stage }
import ./account
import ./bills
import ./side { Details, Side }
import ./state { State }

pub data Customer { name: Text, unranked_count: Int, approved_at: Moment? }

// `my_seat` is none for a farmer who isn't one of this side's customers. The customers' names are
// their current ones, unless it comes from `Summary.for_butcher`.
pub data Summary {
  key id: Text,
  details: Details,
  customers: Pair<Customer>,
  my_seat: Seat?,
  stage: Stage,
  section_count: Int,
  settled_count: Int,
  disputed_sections: List<Text>,
}

pub fn Summary.new(db: State, user: User, id: Str, saved: Side) -> Summary {
  claim result.id == id and result.has_stage_of(db, user, saved)
  claim result.has_current_names(db, saved)

  // Whoever is told that it's paid up has a bill, and neither owes a cent of it nor is owed one.
  claim every seat: Seat {
    if result.stage is :paid_up and saved.customer_ids.at(seat) == user.id {
      saved.locked_at is not none
        and saved.charges() is some(charged)
        and db.ledger(id, user.id).cents_of(:payment) - db.ledger(id, user.id).cents_of(:refund)
          == charged.shares.at(seat).units
    }
  }

  // No payment makes a locked side look open, or an open one locked.
  claim result.stage.is_locked == (saved.locked_at is not none)

  summarize(db, user, id, saved, current_names(db, saved))
}

// For the butcher's sheet, where nobody can write by changing their name after the lock. A side
// that's still open, or that an early release locked, has no saved names.
pub fn Summary.for_butcher(db: State, user: User, id: Str, saved: Side) -> Summary {
  summarize(db, user, id, saved, saved.locked_names else current_names(db, saved))
}

fn summarize(db: State, user: User, id: Str, saved: Side, take names: Pair<Text>) -> Summary {
  outcomes = saved.outcomes()
  Summary {
    id,
    details: saved.details,
    customers: Pair {
      first: customer_at(saved, :first, names.first),
      second: customer_at(saved, :second, names.second),
    },
    my_seat: saved.seat_of(user.id),
    stage: if bills.is_paid_up(db, user, id, saved) { :paid_up } else { saved.stage() },
    section_count: outcomes.size,
    settled_count: outcomes.count(outcome => outcome is :chosen(_)),
    disputed_sections: saved.disputed_sections(),
  }
}

pub fn Summary.names(self) -> Pair<Text> {
  claim every seat: Seat { result.at(seat) == @customers.at(seat).name }

  Pair { first: @customers.first.name, second: @customers.second.name }
}

fn current_names(db: State, saved: Side) -> Pair<Text> {
  Pair {
    first: account.name_of(db, saved.customer_ids.first),
    second: account.name_of(db, saved.customer_ids.second),
  }
}

fn customer_at(saved: Side, seat: Seat, take name: Text) -> Customer {
  Customer {
    name,
    unranked_count: saved.lines.count(line => line.rankings.at(seat).is_empty()),
    approved_at: saved.approvals.at(seat),
  }
}

// ## What the claims mean

pub spec fn Summary.has_stage_of(self, db: State, user: User, saved: Side) -> Bool {
  if bills.has_nothing_left(db, user, @id, saved) { return @stage is :paid_up }
  @stage != :paid_up and @stage == saved.stage()
}

pub spec fn Summary.has_current_names(self, db: State, saved: Side) -> Bool {
  every seat: Seat {
    db.names.row(saved.customer_ids.at(seat)) is some(name) and @customers.at(seat).name == name
  }
}
