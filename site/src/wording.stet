// How the screens explain what a section got, and why.
import ../../share/cuts { Cut }
import ../../share/seats { Seat }
import ../../src/sheet { SheetLine }
import ../../src/summary { Summary }

// A section has at most eight cuts, so this needn't know about 21st.
pub fn ordinal(index: Int) -> Text {
  match index {
    0 => "1st"
    1 => "2nd"
    2 => "3rd"
    else => "{index + 1}th"
  }
}

pub fn possessive(side: Summary, seat: Seat) -> Text {
  if side.my_seat == seat { "your" } else { "{side.customers.at(seat).name}'s" }
}

pub fn chosen_cut(line: SheetLine) -> Cut? {
  claim result == match line.outcome {
    :chosen(choice) => line.section.cuts.first_where(cut => cut.name == choice.cut)
    else => none
  }

  :chosen(choice) = line.outcome else return none
  line.section.cut_named(choice.cut)
}

// Where a customer ranked the cut that the section got.
pub fn place(line: SheetLine, seat: Seat) -> Text? {
  :chosen(choice) = line.outcome else return none
  ordinal(try line.rankings.at(seat).find(choice.cut))
}

pub fn tie_note(side: Summary, line: SheetLine) -> Text? {
  :chosen(choice) = line.outcome else return none
  "A tie, and {possessive(side, try choice.tie_winner)} turn"
}

pub fn waiting_note(side: Summary, line: SheetLine) -> Text {
  [seat] = Seat.all.filter(it => line.rankings.at(it).is_empty()) else return "Not ranked yet"
  "Waiting for {possessive(side, seat)} ranking"
}
