// How the screens say where a side stands.
import locale
import ../../share/seats { Seat }
import ../../share/stage { Stage }
import ../../src/summary { Summary }

pub view StageBadge(stage: Stage) { <span class="badge {stage.tone}">{stage.label}</span> }

pub view ButcherDate(side: Summary) {
  var today = locale.local_date(Clock.now())

  <span>{locale.date(side.details.butcher_date)}</span>
  if not side.stage.is_locked and @today is some(today) and side.details.butcher_date < today {
    <strong class="danger">" (overdue)"</strong>
  }
}

pub view Progress(side: Summary) {
  <span class="row settled">
    <progress
      aria-label="Sections settled"
      value={side.settled_count}
      max={side.section_count}
    ></progress>
    "{side.settled_count} of {side.section_count} settled"
  </span>
}

pub fn both_names(side: Summary) -> Text {
  "{side.customers.first.name} and {side.customers.second.name}"
}

pub fn who_shares(side: Summary) -> Text {
  seat = side.my_seat else return "Shared by {both_names(side)}"
  "Shared with {side.customers.at(seat.other()).name}"
}

// What has to happen next, worded for whoever is looking.
pub fn next_step(side: Summary) -> Text {
  me = side.my_seat.map(seat => copy side.customers.at(seat))
  match side.stage {
    :ranking if me is some(mine) and mine.unranked_count > 0 =>
      "You have {mine.unranked_count.with_noun("section", "sections")} left to rank."
    :ranking => "Waiting for {names_where(side, seat => side.customers.at(seat).unranked_count > 0)} to finish ranking."
    :disputed => "No common choice for {side.disputed_sections.join(", ")}."
    :approving if me is some(mine) and mine.approved_at is none =>
      "The sheet is ready for your approval."
    :approving => "Waiting for {names_where(side, seat => side.customers.at(seat).approved_at is none)} to approve."
    :approved if me is none => "Both have approved. The sheet is ready for the butcher."
    :approved => "You've both approved. The farm will give the sheet to the butcher."
    :locked => "The sheet is locked for the butcher."
    :paid_up => "There's nothing left to pay."
  }
}

fn names_where(side: Summary, is_wanted: fn(Seat) -> Bool) -> Text {
  Seat.all.filter(is_wanted).map(seat => copy side.customers.at(seat).name).join(" and ")
}
