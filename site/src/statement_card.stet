// One customer's share, payments and balance.
import fields
import locale
import extra/data_table
import ../../share/billing { dollars }
import ../../share/seats { Seat }
import ../../src/bill { Bill, ListedPayment, Statement }
import ../../src/summary { Summary }
import ./bill_forms { PaymentForm }

pub view StatementCard(
  side: Summary,
  bill: Bill,
  seat: Seat,
  statement: Statement,
  is_farmer: Bool,
) {
  live heading = if side.my_seat == seat {
    "Your half"
  } else {
    "{side.customers.at(seat).name}'s half"
  }

  <div class="card stack statement {seat.name}" role="group" aria-label={@heading}>
    <h2>{@heading}</h2>
    <dl class="amounts">
      if bill.charges is some(charges) {
        <div>
          <dt>
            if bill.is_billed { "Share" } else { "Estimated share" }
          </dt>
          <dd>{dollars(charges.shares.at(seat))}</dd>
        </div>
      }
      <div><dt>"Paid, less refunds"</dt><dd>{dollars(statement.paid)}</dd></div>
      if statement.balance is some(balance) {
        <div class="sum"><dt>"Balance"</dt><dd>{billing.balance_in_words(balance)}</dd></div>
      }
    </dl>
    if statement.payments.is_empty() {
      <p class="muted">"No payments yet."</p>
    } else {
      <PaymentTable payments={statement.payments}/>
    }
    if is_farmer {
      <PaymentForm side_id={side.id} seat={seat} payment_count={statement.payments.size}/>
    }
  </div>
}

data Row { number: Int, what: Text, recorded: Text, note: Text }

Row is fields.Fields

fn Row.new(number: Int, payment: ListedPayment) -> Row {
  Row {
    number,
    what: "{payment.kind.label} of {dollars(payment.amount)}",
    recorded: "{locale.date_time(payment.at)}, by {payment.recorded_by}",
    note: payment.note,
  }
}

// The newest comes first.
view PaymentTable(payments: List<ListedPayment>) {
  live rows = List.filled_by(payments.size, i => Row(i, payments[i])).reversed()
  live columns = [
    data_table.column("what", "Amount", sortable: false),
    data_table.column("recorded", "Recorded", sortable: false, cell_class: "wrap"),
    data_table.column("note", "Note", sortable: false, cell_class: "wrap"),
  ]
  live table = data_table.table(@rows, row => "{row.number}", @columns)

  <data_table.Table table={@table} label="Payments"/>
  if @table.page_count > 1 { <data_table.Footer table={@table}/> }
}
