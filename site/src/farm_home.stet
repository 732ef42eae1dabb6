// The farmer's overview of every side.
import fields
import icons { Icon }
import time
import extra/data_table { DataTable }
import ../../share/stage { Stage }
import ../../src/summary { Summary }
import ./status { ButcherDate, Progress, StageBadge }

pub view FarmHome(sides: List<Summary>) {
  <title>"Sides"</title>
  <header>
    <h1>"Sides"</h1>
    <a class="button primary" href="/sides/new"><Icon name={icons.plus}/>"Open a side"</a>
  </header>
  if sides.is_empty() {
    <div class="empty">
      <Icon name={icons.beef}/>
      <h2>"No sides yet"</h2>
      <p>
        <a href="/cut-list">"Write your cut list"</a>
        " and "
        <a href="/people">"invite your customers"</a>
        ". Then open a side for each pair of them."
      </p>
    </div>
  } else {
    <dl class="stats">
      for counted in Stage.all if counted != :locked {
        <div><dt>{counted.label}</dt><dd>"{sides.count(side => side.stage == counted)}"</dd></div>
      }
    </dl>
    <SideTable sides={sides}/>
  }
}

// What the table sorts and searches by.
data Row { id: Text, title: Text, customers: Text, date: time.Date, stage: Text }

Row is fields.Fields

fn Row.new(side: Summary) -> Row {
  Row {
    id: side.id,
    title: side.details.title,
    customers: status.both_names(side),
    date: side.details.butcher_date,
    stage: side.stage.label,
  }
}

view SideTable(sides: List<Summary>) {
  live columns = [
    data_table.column("title", "Side", cell_class: "wrap"),
    data_table.column("customers", "Customers", cell_class: "wrap"),
    data_table.column("date", "Butcher date"),
    data_table.column("progress", "Sections", has_data: false),
    data_table.column("stage", "Status", filter: true),
  ]
  live table = data_table.table(sides.map(side => Row(side)), row => row.id, @columns)

  <DataTable table={@table} label="Sides">
    view cell(row, field) {
      side = sides.first_where(it => it.id == row.id) else return
      match field {
        "title" => <a class="row-link" href="/sides/{row.id}">{row.title}</a>
        "date" => <ButcherDate side={side}/>
        "progress" => <Progress side={side}/>
        "stage" => <StageBadge stage={side.stage}/>
        else => "{@table.cell_text(row, field)}"
      }
    }
  </DataTable>
}
