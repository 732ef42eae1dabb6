// The final sheet, which a farmer locks and then prints for the butcher.
import calls
import icons { Icon }
import locale
import extra/data_table
import widgets/dialog
import ../../share/seats { Seat }
import ../../src/farm
import ../../src/final_sheet { FinalSheet, Printout }
import ../../src/side { Order }
import ./layout { Shell }
import ./sheet_table { whole_sheet }
import ./status

view ButcherScreen(id: Text) at "/sides/{id}/butcher" in Shell {
  live agreed = await Server.farm.butcher_sheet(id)
  live decision = calls.deciding_on(Printout { side: @agreed.side, revision: @agreed.revision })

  fn lock() {
    var detail = "After that nobody can change it, not even you."
    if not @agreed.has_prices {
      detail += " This side has no prices. Once it's locked, it can never be billed here."
    }

    if await dialog.confirm("Lock this sheet?", detail: detail, accept: "Lock it") {
      await Server.farm.lock(@decision.seen)
    }
  }

  <title>"Cutting sheet for {@agreed.side.details.title}"</title>
  <div class="stack page">
    <div class="action-bar screen-only">
      <a class="button ghost" href="/sides/{id}"><Icon name={icons.arrow_left}/>"Back"</a>
      if @agreed.side.stage.is_locked {
        <p>"This sheet is locked, and ready to hand over."</p>
        <button class="primary" on.click={Window.print()}>
          <Icon name={icons.printer}/>"Print"
        </button>
      } else {
        <p>"Lock it before you hand it over. Until then, either customer can still change it."</p>
        <button class="primary" on.click={await lock()}>
          <Icon name={icons.lock}/>"Lock for the butcher"
        </button>
      }
    </div>
    <Paper agreed={@agreed}/>
  </div>
}

view Paper(agreed: FinalSheet) {
  live details = agreed.side.details

  <div class="card stack paper">
    <header>
      <p class="kind">
        "Beef cutting sheet"
        if not agreed.side.stage.is_locked {
          <span class="danger">" · Not locked, so don't cut yet"</span>
        }
      </p>
      <h1>{@details.title}</h1>
    </header>
    <dl class="facts">
      if not @details.butcher.is_blank() {
        <div><dt>"Butcher"</dt><dd>{@details.butcher}</dd></div>
      }
      <div><dt>"To be cut"</dt><dd>{locale.date(@details.butcher_date)}</dd></div>
      <div><dt>"Divide evenly between"</dt><dd>{status.both_names(agreed.side)}</dd></div>
    </dl>
    <OrderTable orders={agreed.orders}/>
    <dl class="facts">
      for seat in Seat.all {
        customer = agreed.side.customers.at(seat)
        moment = customer.approved_at else continue
        <div><dt>"Approved by {customer.name}"</dt><dd>{locale.date_time(moment)}</dd></div>
      }
    </dl>
  </div>
}

view OrderTable(orders: List<Order>) {
  live columns = [
    data_table.column("section", "Section", sortable: false, cell_class: "wrap"),
    data_table.column("cut", "Cut", sortable: false, cell_class: "wrap"),
    data_table.column("instructions", "Instructions", sortable: false, cell_class: "wrap"),
  ]
  live table = data_table.table(orders, order => order.section, @columns, whole_sheet)

  <data_table.Table table={@table} label="Cuts">
    view cell(order, field) {
      <div class="order">
        if field == "cut" {
          <strong>{order.cut}</strong>
        } else {
          "{@table.cell_text(order, field)}"
        }
      </div>
    }
  </data_table.Table>
}
