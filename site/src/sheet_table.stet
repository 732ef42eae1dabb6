// The proposed cutting sheet, with a row for each section.
import fields
import extra/data_table
import ../../share/seats { Seat }
import ../../src/sheet { Sheet, SheetLine }
import ../../src/summary { Summary }
import ./wording

data Row { section_id: Text, section: Text }

Row is fields.Fields

pub view SheetTable(proposal: Sheet) {
  live side = proposal.side
  live rows =
    proposal.lines.map(line => Row { section_id: line.section_id, section: line.section.name })

  // The rows can't be sorted, since their order is the one that ties are shared out in.
  live columns = [
    data_table.column("section", "Section", sortable: false, cell_class: "wrap"),
    data_table.column("cut", "Cut", cell_class: "wrap", has_data: false),
    data_table.column("first", heading(@side, :first), cell_class: "wrap", has_data: false),
    data_table.column("second", heading(@side, :second), cell_class: "wrap", has_data: false),
  ]
  live table = data_table.table(@rows, row => row.section_id, @columns, whole_sheet)

  <data_table.Table table={@table} label="Cutting sheet">
    view cell(row, field) {
      line = proposal.lines.first_where(it => it.section_id == row.section_id) else return
      match field {
        "cut" => <CutCell side={@side} line={line}/>
        "first" => <RankCell line={line} seat={:first}/>
        "second" => <RankCell line={line} seat={:second}/>
        else => "{row.section}"
      }
    }
  </data_table.Table>
}

// A sheet is read and printed as a whole, so its table has only one page.
pub const whole_sheet = data_table.Query { page_size: 100 }

fn heading(side: Summary, seat: Seat) -> Text {
  if side.my_seat == seat { "You" } else { side.customers.at(seat).name }
}

view CutCell(side: Summary, line: SheetLine) {
  <div class="cell cut-cell">
    if wording.chosen_cut(line) is some(cut) {
      <strong class="cut style-{cut.style.name}">{cut.name}</strong>
      <small class="muted">{cut.instructions}</small>
    } else if line.outcome is :no_common_cut {
      <span class="cut badge danger">"No common choice"</span>
    } else {
      <span class="cut muted">{wording.waiting_note(side, line)}</span>
    }
  </div>
}

// Until a section has a cut, this lists what the customer would accept.
view RankCell(line: SheetLine, seat: Seat) {
  <div class="cell">
    if line.outcome is :chosen(choice) and wording.place(line, seat) is some(place) {
      <span>"{place} choice"</span>
      if choice.tie_winner == seat { <span class="badge">"Won the tie"</span> }
    } else if line.rankings.at(seat).is_empty() {
      <span class="muted">"—"</span>
    } else {
      <span class="muted">{line.rankings.at(seat).join(", ")}</span>
    }
  </div>
}
