// The farms that scenes start from, where Ann and Bo share a side. It has three sections, except in
// the scenes whose names begin with `standard`, which have the standard cut list.
import calls { Edit, ExportCall, Seen }
import time
import server/scenarios { TestClient }
import ../../share/billing { Amount, PaymentKind, PerPound, Prices, Weight }
import ../../share/cuts { Cut, Name, Note, Section }
import ../../share/seats { Seat }
import ../bill { Bill, Statement }
import ../bills
import ../bookkeeping { PaymentsVersion, PricesVersion, WeightVersion }
import ../conversation
import ../cut_list
import ../farm
import ../final_sheet { Printout }
import ../matching { Ranking }
import ../section_update { Preview }
import ../sheet { Sheet, Version }
import ../side { Details }
import ../sides
import ./accounts { invited, signed_in }

pub data Scene {
  farmer: TestClient,
  ann: TestClient,
  bo: TestClient,
  ann_id: Text,
  bo_id: Text,
  side_id: Text,
}

const steaks = Cut { id: 1, name: "Steaks", style: :steaks, instructions: "1 in thick" }
const roast = Cut { id: 2, name: "Roast", style: :roasts, instructions: "3 lb each" }
const ground = Cut { id: 3, name: "Ground", style: :ground, instructions: "1 lb packs" }

const three_sections: List<Section> = [
  Section { name: "Chuck", region: :chuck, pounds: 55, cuts: [steaks, roast, ground] },
  Section { name: "Rib", region: :rib, pounds: 20, cuts: [steaks, roast] },
  Section { name: "Round", region: :round, pounds: 48, cuts: [steaks, roast, ground] },
]

pub const usual_prices = Prices { beef: 4.25, cutting: 1.15, fee: 62.50 }

// The usual prices, but for the beef's.
pub fn beef_at(beef: PerPound) -> Prices { Prices { ..usual_prices, beef } }

// The admin is the farmer here. The side has no prices, and nobody has ranked anything.
pub fn Scene.new() -> Scene {
  (farmer, (ann, ann_id), (bo, bo_id)) = (signed_in("admin"), invited("ann"), invited("bo"))
  add_sections(farmer)
  side_id = farmer.send(Server.farm.open_side(details("Steer 1"), ann_id, bo_id))
  Scene { farmer, ann, bo, ann_id, bo_id, side_id }
}

// The side has the usual prices, and both have approved it.
pub fn Scene.three_sections_agreed() -> Scene {
  here = Scene()
  here.set_prices(usual_prices)
  here.reach_agreement()
  here
}

// Fay is the farmer here. The side has the standard cut list, and Ann and Bo have each ranked every
// cut in the list's order.
pub fn Scene.standard(prices: Prices? = none) -> Scene {
  ((farmer, _), (ann, ann_id), (bo, bo_id)) =
    (invited("fay", :farmer), invited("ann"), invited("bo"))
  farmer.send(Server.cut_list.load_standard())
  side_id = farmer.send(Server.farm.open_side(details("Steer 1"), ann_id, bo_id, prices))
  here = Scene { farmer, ann, bo, ann_id, bo_id, side_id }
  here.accept_every_cut()
  here
}

pub fn Scene.standard_priced() -> Scene { Scene.standard(prices: usual_prices) }

// Ann has paid $200 and Bo $300 for a side of 372.5 lb, which is locked.
pub fn Scene.standard_billed() -> Scene {
  here = Scene.standard_priced()
  here.pay(:first, 200)
  here.pay(:second, 300)
  here.approve_both()
  here.weigh(372.5)
  here.lock()
  here
}

// Opens a second side for Ann and Bo, who rank every cut of that too.
pub fn Scene.with_another_side(
  self,
  title: Name,
  prices: Prices?,
  day: Str = "2027-03-15",
) -> Scene {
  opening = Server.farm.open_side(details(title, day), @ann_id, @bo_id, prices)
  other = Scene { ..self, side_id: @farmer.send(opening) }
  other.accept_every_cut()
  other
}

// The same side, with someone else doing the farmer's part.
pub fn Scene.run_by(self, farmer: TestClient) -> Scene { Scene { ..self, farmer } }

// Fay takes over from the admin, who is still a farmer.
pub fn Scene.run_by_fay(self) -> Scene { @run_by(invited("fay", :farmer).0) }

pub fn add_sections(farmer: TestClient) {
  for section in three_sections { _ = farmer.send(Server.cut_list.add(section)) }
}

// A scene starts on 2027-03-01.
pub fn details(title: Name, day: Str = "2027-03-15") -> Details {
  Details {
    title,
    butcher: "Hill Meats",
    butcher_date: time.Date.parse(day) else panic("not a date"),
  }
}

pub fn Scene.address(self) -> Text { "/sides/{@side_id}" }

pub fn Scene.sheet(self) -> Sheet { @farmer.send(Server.sides.get(@side_id)) }

// The call that a customer's page would make now to rank a section.
pub fn Scene.ranking_call(
  self,
  customer: TestClient,
  section: Str,
  ranking: Ranking,
) -> ExportCall<()> {
  seen = customer.send(Server.sides.get(@side_id))
  line = seen.lines.first_where(it => it.section.name == section) else panic("no such section")
  was = line.rankings.at(seen.side.my_seat else panic("not a customer"))
  Server.sides.rank(@side_id, line.section_id, was, ranking)
}

pub fn Scene.rank(self, customer: TestClient, section: Str, ranking: Ranking) {
  customer.send(@ranking_call(customer, section, ranking))
}

// Chuck is a tie, which gives Ann her roast. Rib is another, which gives Bo his steaks. All that
// they both accept for the round is ground.
pub fn Scene.rank_everything(self) {
  @rank(@ann, "Chuck", ["Roast", "Ground"])
  @rank(@bo, "Chuck", ["Ground", "Roast"])
  @rank(@ann, "Rib", ["Roast", "Steaks"])
  @rank(@bo, "Rib", ["Steaks", "Roast"])
  @rank(@ann, "Round", ["Steaks", "Roast", "Ground"])
  @rank(@bo, "Round", ["Ground"])
}

pub fn Scene.accept_every_cut(self) {
  for line in @sheet().lines {
    offered = line.section.cuts.map(cut => Text(cut.name))
    @ann.send(Server.sides.rank(@side_id, line.section_id, line.rankings.first, offered))
    @bo.send(Server.sides.rank(@side_id, line.section_id, line.rankings.second, offered))
  }
}

// The calls that a customer's page would make now to approve, and to withdraw.
pub fn Scene.approval_call(self, customer: TestClient) -> ExportCall<()> {
  shown = customer.send(Server.sides.get(@side_id))
  seen = Seen.of(Version { side_id: @side_id, revision: shown.revision })
  Server.sides.approve(seen, own_decision_count(shown), shown.prices)
}

pub fn Scene.withdrawal_call(self, customer: TestClient) -> ExportCall<()> {
  Server.sides.withdraw_approval(
    @side_id,
    own_decision_count(customer.send(Server.sides.get(@side_id))),
  )
}

fn own_decision_count(shown: Sheet) -> Int {
  shown.decision_counts.at(shown.side.my_seat else panic("not a customer"))
}

pub fn Scene.approve(self, customer: TestClient) { customer.send(@approval_call(customer)) }

pub fn Scene.withdraw(self, customer: TestClient) { customer.send(@withdrawal_call(customer)) }

// The call that a farmer's page would make now to give the side these details.
pub fn Scene.details_call(self, wanted: Details) -> ExportCall<Details> {
  Server.farm.update_details(@side_id, Edit.of(@sheet().side.details, wanted))
}

pub fn Scene.set_details(self, wanted: Details) { _ = @farmer.send(@details_call(wanted)) }

pub fn Scene.preview(self) -> Preview { @farmer.send(Server.farm.preview_cut_list(@side_id)) }

// The call that a farmer's page would make now to give the side the current cut list.
pub fn Scene.update_call(self) -> ExportCall<()> {
  Server.farm.use_current_cut_list(Seen.of(@preview().basis))
}

pub fn Scene.update_sections(self) { @farmer.send(@update_call()) }

pub fn Scene.reach_agreement(self) {
  @rank_everything()
  @approve_both()
}

// The names of those who have approved.
pub fn Scene.approvers(self) -> List<Text> {
  customers = @sheet().side.customers
  [customers.first, customers.second].filter(it => it.approved_at is not none).map(it => it.name)
}

pub fn Scene.approve_both(self) {
  @approve(@ann)
  @approve(@bo)
}

// The calls that a farmer's page would make now to lock the side, and to remove it.
pub fn Scene.lock_call(self) -> ExportCall<()> {
  shown = @sheet()
  Server.farm.lock(Seen.of(Printout { side: shown.side, revision: shown.revision }))
}

pub fn Scene.removal_call(self) -> ExportCall<()> {
  Server.farm.remove_side(Seen.of(@sheet().side))
}

pub fn Scene.lock(self) { @farmer.send(@lock_call()) }

pub fn Scene.remove(self) { @farmer.send(@removal_call()) }

// What Messages lists, oldest first.
pub fn Scene.history(self) -> List<Text> {
  entries = @farmer.send(Server.conversation.latest(@side_id)).entries
  entries.reversed().map(it => "{it.author} {it.phrase}")
}

// The call that a farmer's page would make now to give the side these prices.
pub fn Scene.pricing_call(self, prices: Prices) -> ExportCall<()> {
  seen = PricesVersion { side_id: @side_id, price_revision: @sheet().price_revision }
  Server.farm.set_prices(Seen.of(seen), prices)
}

pub fn Scene.set_prices(self, prices: Prices) { @farmer.send(@pricing_call(prices)) }

pub fn Scene.bill(self) -> Bill {
  @farmer.send(Server.bills.get(@side_id)) else panic("this side has no prices")
}

// The call that a farmer's page would make now to enter this weight.
pub fn Scene.weighing_call(self, weight: Weight) -> ExportCall<()> {
  weight_revision = @farmer.send(Server.bills.get(@side_id))?.weight_revision else 0
  Server.farm.set_weight(Seen.of(WeightVersion { side_id: @side_id, weight_revision }), weight)
}

pub fn Scene.weigh(self, weight: Weight) { @farmer.send(@weighing_call(weight)) }

pub fn Scene.statement(self, seat: Seat) -> Statement {
  @bill().statements.at(seat) else panic("a farmer sees both")
}

// The call that a farmer's page would make now to record a payment or a refund.
pub fn Scene.payment_call(
  self,
  seat: Seat,
  amount: Amount,
  kind: PaymentKind = :payment,
  note: Note = "",
) -> ExportCall<()> {
  shown = @farmer.send(Server.bills.get(@side_id))
  payment_count = if shown is some(bill) and bill.statements.at(seat) is some(own) {
    own.payments.size
  } else {
    0
  }

  seen = Seen.of(PaymentsVersion { side_id: @side_id, seat, payment_count })
  Server.farm.record_payment(seen, kind, amount, note)
}

pub fn Scene.pay(self, seat: Seat, amount: Amount) { @farmer.send(@payment_call(seat, amount)) }

pub fn Scene.refund(self, seat: Seat, amount: Amount) {
  @farmer.send(@payment_call(seat, amount, kind: :refund))
}
