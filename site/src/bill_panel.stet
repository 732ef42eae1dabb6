// A side's prices and charges, and each statement that the reader may see.
import ../../share/billing { dollars, pounds }
import ../../share/seats { Seat }
import ../../src/bill { Bill }
import ../../src/summary { Summary }
import ./bill_forms { WeightForm }
import ./statement_card { StatementCard }

pub view BillPanel(side: Summary, bill: Bill, is_farmer: Bool) {
  <ChargesCard side={side} bill={bill} is_farmer={is_farmer}/>
  for seat in Seat.all {
    statement = bill.statements.at(seat) else continue
    <StatementCard side={side} bill={bill} seat={seat} statement={statement} is_farmer={is_farmer}/>
  }
}

view ChargesCard(side: Summary, bill: Bill, is_farmer: Bool) {
  <div class="card stack charges">
    if bill.is_billed {
      <h2>"Charges"</h2>
    } else if bill.charges is not none {
      <h2>"Estimate"</h2>
      <p class="muted">"Nothing is due until the farm locks the sheet."</p>
    } else {
      <h2>"Prices"</h2>
      <p class="muted">"Nothing is due until the side is weighed and the sheet is locked."</p>
    }
    <dl class="amounts">
      <div>
        <dt>"Hanging weight"</dt>
        <dd>{bill.weight.map(weight => pounds(weight)) else "Not weighed yet"}</dd>
      </div>
      if bill.charges is some(charges) {
        <div>
          <dt>"Beef, at {dollars(bill.prices.beef)} a pound"</dt><dd>{dollars(charges.beef)}</dd>
        </div>
        <div>
          <dt>"Cutting, at {dollars(bill.prices.cutting)} a pound"</dt>
          <dd>{dollars(charges.cutting)}</dd>
        </div>
        <div><dt>"Slaughter fee"</dt><dd>{dollars(charges.fee)}</dd></div>
        <div class="sum"><dt>"Total"</dt><dd>{dollars(charges.total)}</dd></div>
      } else {
        <div><dt>"Beef"</dt><dd>"{dollars(bill.prices.beef)} a pound"</dd></div>
        <div><dt>"Cutting"</dt><dd>"{dollars(bill.prices.cutting)} a pound"</dd></div>
        <div><dt>"Slaughter fee"</dt><dd>{dollars(bill.prices.fee)}</dd></div>
      }
    </dl>
    <small class="muted">
      "The total is split equally, and {side.customers.first.name} pays any odd cent."
    </small>
    if is_farmer { <WeightForm side_id={side.id} bill={bill}/> }
  </div>
}
