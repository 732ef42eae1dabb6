// The farmer's overview of every side.
import fields
import icons { Icon }
import time
import extra/data_table { DataTable }
import ../../share/billing { Outstanding, balance_in_words, dollars }
import ../../share/stage { Stage }
import ../../src/bill { SideBalances }
import ../../src/summary { Summary }
import ./status { ButcherDate, Progress, StageBadge }

pub view FarmHome(sides: List<Summary>, billed: List<SideBalances>) {
  <title>"Sides"</title>
  <header>
    <h1>"Sides"</h1>
    <a class="button primary" href="/sides/new"><Icon name={icons.plus}/>"Open a side"</a>
  </header>
  if sides.is_empty() {
    <div class="empty">
      <Icon name={icons.beef}/>
      <h2>"No sides yet"</h2>
      <p>
        <a href="/cut-list">"Write your cut list"</a>
        " and "
        <a href="/people">"invite your customers"</a>
        ". Then open a side for each pair of them."
      </p>
    </div>
  } else {
    <dl class="stats">
      for counted in Stage.all if not counted.is_locked {
        <div><dt>{counted.label}</dt><dd>"{sides.count(side => side.stage == counted)}"</dd></div>
      }
    </dl>
    if not billed.is_empty() {
      in_all = outstanding(billed)
      <dl class="stats in-all">
        <div><dt>"Due in all"</dt><dd>{dollars(in_all.due)}</dd></div>
        <div><dt>"To be refunded in all"</dt><dd>{dollars(in_all.to_refund)}</dd></div>
      </dl>
    }
    <SideTable sides={sides} billed={billed}/>
  }
}

fn outstanding(billed: [SideBalances]) -> Outstanding {
  Outstanding(
    billed.flat_map(it => [it.balances.first, it.balances.second].filter_map(balance => balance))
  )
}

// What the table sorts and searches by.
data Row { id: Text, title: Text, customers: Text, date: time.Date, stage: Text }

Row is fields.Fields

fn Row.new(side: Summary) -> Row {
  Row {
    id: side.id,
    title: side.details.title,
    customers: status.both_names(side),
    date: side.details.butcher_date,
    stage: side.stage.label,
  }
}

view SideTable(sides: List<Summary>, billed: List<SideBalances>) {
  live columns = [
    data_table.column("title", "Side", cell_class: "wrap"),
    data_table.column("customers", "Customers", cell_class: "wrap"),
    data_table.column("date", "Butcher date"),
    data_table.column("progress", "Sections", has_data: false),
    data_table.column("stage", "Status", filter: true),
    data_table.column("bill", "Bill", has_data: false),
  ].filter(column => column.field != "bill" or not billed.is_empty())
  live table = data_table.table(sides.map(side => Row(side)), row => row.id, @columns)

  <DataTable table={@table} label="Sides">
    view cell(row, field) {
      side = sides.first_where(it => it.id == row.id) else return
      match field {
        "title" => <a class="row-link" href="/sides/{row.id}">{row.title}</a>
        "date" => <ButcherDate side={side}/>
        "progress" => <Progress side={side}/>
        "stage" => <StageBadge stage={side.stage}/>
        "bill" => <BillCell billed={billed.filter(it => it.side_id == row.id)}/>
        else => "{@table.cell_text(row, field)}"
      }
    }
  </DataTable>
}

// `billed` is empty if this side has no bill.
view BillCell(billed: List<SideBalances>) {
  live owed = outstanding(billed)

  <div class="bill-cell">
    if billed.is_empty() {
      <div class="muted">"No bill"</div>
    } else if @owed.due == 0 and @owed.to_refund == 0 {
      <div>{balance_in_words(0)}</div>
    }
    if @owed.due > 0 { <div>{balance_in_words(@owed.due)}</div> }
    if @owed.to_refund > 0 { <div>{balance_in_words(-@owed.to_refund)}</div> }
  </div>
}
