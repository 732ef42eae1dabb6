// Compares the server with a plain model of one side, which is written from NOTES.md and shares no
// logic with the server. In each round up to five calls race, some from screens that are out of
// date. Some order of them has to explain which were accepted, and all that's shown afterward.
import calls { Edit, Seen }
import random { Rng }
import sim
import tasks
import server/scenarios { Call, wait }
import ../share/billing { Amount, Prices, Usd, Weight }
import ../share/cuts { Name, Section }
import ../share/seats { Seat }
import ../share/stage { Stage }
import ./bill { Bill }
import ./bills
import ./bookkeeping { PaymentsVersion, PricesVersion, WeightVersion }
import ./cut_list { ListedSection }
import ./farm
import ./final_sheet { Printout }
import ./helpers/accounts { joined }
import ./helpers/scene { Scene, usual_prices }
import ./main { play }
import ./section_update { Preview }
import ./sheet { Sheet, Version }
import ./side { Details }
import ./sides

// ## The model

type Person = ann | bo | farmer | stranger

// Ann's ranking comes first, and then Bo's.
data Row { listed: ListedSection, rankings: List<List<Text>> = [[], []] }

data Model {
  offered: List<ListedSection>,  // The farm's cut list.
  rows: List<Row>,
  title: Text = "Steer 1",
  revision: Int = 1,
  approved_in_round: List<Int?> = [none, none],
  decisions: List<Int> = [0, 0],  // How often each customer has approved or withdrawn.
  is_locked: Bool = false,
  is_removed: Bool = false,
  prices: List<Prices> = [],             // All that the side has had, with the current ones last.
  weights: List<Weight> = [],            // Likewise.
  payments: List<List<Int>> = [[], []],  // In cents. A refund is below zero.
}

type Action =
  | rank(row: Int, ranking: List<Text>)
  | approve
  | withdraw
  | retitle(Name)
  | update_sections
  | lock
  | remove
  | price(Prices)
  | weigh(Weight)
  | pay(customer: Int, cents: Int)

// `seen` is the side as this person's screen shows it.
data Step { person: Person, action: Action, seen: Model }

fn Model.cuts(self) -> List<Text?> {
  var chosen = List<Text?>(), ties = 0
  for row in @rows {
    var common = List<(Int, Text)>()
    for place, cut in row.rankings[ties % 2] {
      if row.rankings[1 - ties % 2].find(cut) is some(other) { common.push((place + other, cut)) }
    }

    common.sort_by(it => it.0)
    if common.size > 1 and common[0].0 == common[1].0 { ties += 1 }
    chosen.push(common.first().map(it => it.1))
  }

  chosen
}

fn Model.disputed(self) -> List<Text> {
  @rows
    .filter(row => {
      row.rankings.all(it => it.size > 0) and not row.rankings[0].any(it => row.rankings[1].has(it))
    })
    .map(row => Text(row.listed.section.name))
}

// For someone who may see the balances in these seats.
fn Model.stage(self, seats: [Int]) -> Stage {
  if seats.all(seat => @balance(seat) == 0) { return :paid_up }
  if @is_locked { return :locked }
  if not @approved_in_round.has(none) { return :approved }
  if @disputed().size > 0 { return :disputed }
  if @cuts().has(none) { :ranking } else { :approving }
}

// How many sections there are, how many are settled, and how many each customer has yet to rank.
fn Model.counts(self) -> List<Int> {
  [@rows.size, @cuts().count(cut => cut is not none)]
    + [0, 1].map(seat => Int(@rows.count(row => row.rankings[seat].is_empty())))
}

fn Model.has_same_summary(self, other: Model) -> Bool {
  @title == other.title
    and @approved_in_round == other.approved_in_round
    and @counts() == other.counts()
    and @disputed() == other.disputed()
}

// In cents. There are none until the side is weighed.
fn Model.shares(self) -> List<Int>? {
  (prices, weight) = (try @prices.last(), try @weights.last())
  var total = prices.fee.units
  for price in [prices.beef.units, prices.cutting.units] {
    tenths_of_cents = price * weight.units
    total += tenths_of_cents / 10 + if tenths_of_cents % 10 >= 5 { 1 } else { 0 }
  }

  [total / 2 + total % 2, total / 2]
}

fn Model.balance(self, seat: Int) -> Int? {
  if not @is_locked { return none }
  (try @shares())[seat] - @payments[seat].sum()
}

// Returns the reply's status.
fn Model.apply(edit self, step: Step, round: Int) -> Int {
  is_for_customers = step.action is :rank(_, _) | :approve | :withdraw
  if not is_for_customers and step.person != :farmer { return 403 }
  if @is_removed or step.person is :stranger { return 404 }
  if is_for_customers and step.person is :farmer { return 403 }
  if step.action is :weigh(_) | :pay(_, _) {
    if @prices.is_empty() { return 400 }
  } else if @is_locked {
    return 400
  }

  (seat, seen) = (Int(step.person), step.seen)
  var rows = copy @rows
  match step.action {
    :rank(row, ranking) => {
      was = seen.rows[row]
      at = rows.find_where(it => it.listed.id == was.listed.id) else return 400
      if not [was.rankings[seat], ranking].has(rows[at].rankings[seat]) { return 400 }
      if not ranking.all(cut => cut_names(rows[at].listed).has(cut)) { return 400 }
      rows[at].rankings[seat] = ranking
    }
    :approve | :withdraw => {
      is_approval = step.action is :approve
      if is_approval and (seen.revision != @revision or @cuts().has(none)) { return 400 }
      if is_approval == (@approved_in_round[seat] is not none) { return 200 }
      if seen.decisions[seat] != @decisions[seat] { return 400 }
      @approved_in_round[seat] = if is_approval { round } else { none }
      @decisions[seat] += 1
    }
    :retitle(title) => {
      if seen.title != @title { return 400 }
      @title = title
    }
    :update_sections => {
      if not @has_same_summary(seen) { return 400 }
      if seen.offered != @offered or seen.rows != @rows { return 400 }
      rows = @offered.map(listed => {
        earlier = @rows.first_where(it => it.listed.id == listed.id) else return Row { listed }
        names = cut_names(listed)
        Row { listed, rankings: earlier.rankings.map(it => it.filter(cut => names.has(cut))) }
      })
    }
    :lock => {
      if seen.revision != @revision or @approved_in_round.has(none) { return 400 }
      if not @has_same_summary(seen) { return 400 }
      @is_locked = true
    }
    :remove => {
      if not @has_same_summary(seen) { return 400 }
      if @payments.any(paid => paid.sum() > 0) { return 400 }
      @is_removed = true
    }
    :price(prices) => {
      if @prices.last() == prices { return 200 }
      if seen.prices != @prices { return 400 }
      @prices.push(prices)
      (@revision, @approved_in_round) = (@revision + 1, [none, none])
    }
    :weigh(weight) => {
      if @weights.last() == weight { return 200 }
      if seen.weights != @weights { return 400 }
      @weights.push(weight)
    }
    :pay(customer, cents) => {
      if seen.payments[customer] != @payments[customer] { return 400 }
      if @payments[customer].sum() + cents < 0 { return 400 }
      @payments[customer].push(cents)
    }
  }

  if rows != @rows {
    (@rows, @revision, @approved_in_round) = (rows, @revision + 1, [none, none])
  }

  200
}

fn cut_names(listed: ListedSection) -> List<Text> { listed.section.cuts.map(cut => Text(cut.name)) }

// ## Comparing

// What the farmer is shown, and the stages in Ann's list and Bo's. Each of the butcher's orders is
// one line of text.
data Shown { sheet: Sheet?, orders: List<Text>?, bill: Bill?, own_stages: List<Stage> = [] }

fn look(here: Scene) -> Shown {
  shown = here.farmer.send(Server.sides.get(here.side_id)) catch e {
    expect e.kind is :not_found
    return Shown { sheet: none, orders: none, bill: none }
  }

  expect here.ann.send(Server.sides.get(here.side_id)).lines == shown.lines
  bill = here.farmer.send(Server.bills.get(here.side_id))
  if bill is some(whole) {
    var bos_part = copy whole
    bos_part.statements.first = none
    expect here.bo.send(Server.bills.get(here.side_id)) == bos_part
  }

  own_stages = [here.ann, here.bo].map(customer => customer.send(Server.sides.list())[0].stage)
  agreed = here.farmer.send(Server.farm.butcher_sheet(here.side_id)) catch e {
    expect e.kind is :forbidden
    return Shown { sheet: shown, orders: none, bill, own_stages }
  }

  Shown {
    sheet: shown,
    orders: agreed.orders.map(it => "{it.section} {it.cut} {it.instructions}"),
    bill,
    own_stages,
  }
}

fn Model.orders(self) -> List<Text>? {
  if @approved_in_round.has(none) { return none }
  List.filled_by(@rows.size, i => {
    section = @rows[i].listed.section
    cut = section.cuts.first_where(it => @cuts()[i] == it.name) else panic("it was approved")
    "{section.name} {cut.name} {cut.instructions}"
  })
}

fn Model.explains(self, shown: Shown) -> Bool {
  proposal = shown.sheet else return @is_removed
  overview = proposal.side
  customers = [overview.customers.first, overview.customers.second]
  rows = proposal.lines.map(line => Row {
    listed: ListedSection { id: line.section_id, section: line.section },
    rankings: [line.rankings.first, line.rankings.second],
  })

  chosen = proposal.lines.map(line => if line.outcome is :chosen(it) { some(it.cut) } else { none })
  not @is_removed
    and proposal.prices == @prices.last()
    and @explains_bill(shown.bill)
    and (rows, chosen, proposal.revision, shown.orders) == (@rows, @cuts(), @revision, @orders())
    and overview.details.title == @title
    and (overview.stage, overview.disputed_sections) == (@stage([0, 1]), @disputed())
    and shown.own_stages == [@stage([0]), @stage([1])]
    and [overview.section_count, overview.settled_count] + customers.map(it => it.unranked_count)
      == @counts()
    and customers.map(it => it.approved_at is none) == @approved_in_round.map(it => it is none)
}

fn Model.explains_bill(self, shown: Bill?) -> Bool {
  bill = shown else return @prices.is_empty()
  for index, seat in Seat.all {
    statement = bill.statements.at(seat) else return false
    cents = statement.payments.map(it => it.amount.units * if it.kind is :refund { -1 } else { 1 })
    if cents != @payments[index] or statement.balance?.units != @balance(index) { return false }
  }

  @prices.last() == bill.prices
    and @weights.last() == bill.weight
    and @shares() == bill.charges.map(it => List.filled_by(2, i => it.shares.at(Seat.all[i]).units))
}

// Tries each order of the steps, and returns the model after one that fits their statuses.
fn after_some_order(model: Model, steps: [(Step, Int)], round: Int, shown: Shown) -> Model? {
  if steps.is_empty() {
    return if model.explains(shown) { model } else { none }
  }

  for i, (step, status) in steps {
    var next = copy model
    if next.apply(step, round) != status { continue }
    if after_some_order(next, steps[..i] + steps[i + 1..], round, shown) is some(last) {
      return last
    }
  }

  none
}

// ## Choosing the calls

const rounds = 40

// Locking or removing the side ends the story, so those only come in the last rounds.
fn draw_step(edit rng: Rng, seen: Model, round: Int) -> Step {
  row = rng.below(seen.rows.size)
  names = cut_names(seen.rows[row].listed)
  ranking = rng.sample(names, if rng.chance(0.8) { names.size } else { rng.below(names.size) })
  customer = if rng.chance(0.5) { Person.ann } else { Person.bo }
  (person, action): (Person, Action) = match rng.below(if round < rounds - 8 { 16 } else { 21 }) {
    0..=4 => (customer, :rank(row, ranking))
    5..=12 => (
      customer,
      if seen.cuts().has(none) and rng.chance(0.8) { :rank(row, ranking) } else { :approve },
    )
    13 => (customer, :withdraw)
    14 => (:farmer, :retitle(Name.of("Steer {rng.next()}") else panic("that's short enough")))
    15 => (:farmer, :update_sections)
    16 => (:farmer, :remove)
    else => (:farmer, :lock)
  }

  Step { person: if rng.chance(0.1) { Person.all[rng.below(4)] } else { person }, action, seen }
}

// There are few prices and weights, so that they're often saved again or changed back. A bill is
// often settled to the cent.
fn draw_money_step(edit rng: Rng, seen: Model) -> Step {
  customer = rng.below(2)
  held = seen.payments[customer].sum()
  owed = seen.balance(customer) else 0
  action: Action = match rng.below(if seen.prices.is_empty() { 5 } else { 16 }) {
    _ if owed != 0 and rng.chance(0.7) => :pay(customer, owed)
    0 => :price(Prices { ..usual_prices, beef: if rng.chance(0.5) { 4.25 } else { 4.49 } })
    1..=3 => :weigh([Weight(372.5), 327.5, 400.1][rng.below(3)])
    4..=7 => :pay(customer, 1 + rng.below(150_000))
    else => :pay(customer, -max(1, held + [-1, 0, 0, 0, 1][rng.below(5)]))
  }

  Step { person: if rng.chance(0.1) { Person.all[rng.below(4)] } else { :farmer }, action, seen }
}

// What the pages showed after a round, when the side was as `seen` has it.
data Screens { seen: Model, sheet: Sheet, preview: Preview, bill: Bill? }

// The call that a page makes for this step.
fn call_for(step: Step, client: scenarios.TestClient, screens: Screens) -> Call {
  Screens { sheet: screen, preview, bill, .. } = screens
  (id, details) = (screen.side.id, screen.side.details)
  version = Seen.of(Version { side_id: id, revision: screen.revision })
  count = screen.decision_counts.at(if step.person is :ann { :first } else { :second })
  client.new_call(match step.action {
    :rank(row, ranking) => {
      was = step.seen.rows[row]
      Server.sides.rank(id, was.listed.id, was.rankings[Int(step.person) % 2], ranking)
    }
    :approve => Server.sides.approve(version, count, screen.prices)
    :withdraw => Server.sides.withdraw_approval(id, count)
    :retitle(title) => {
      change = Edit.of(details, Details { ..details, title })
      return client.new_call(Server.farm.update_details(id, change))
    }
    :update_sections => Server.farm.use_current_cut_list(Seen.of(preview.basis))
    :lock => Server.farm.lock(Seen.of(Printout { side: screen.side, revision: screen.revision }))
    :remove => Server.farm.remove_side(Seen.of(screen.side))
    :price(prices) => Server.farm.set_prices(
      Seen.of(PricesVersion { side_id: id, price_revision: screen.price_revision }),
      prices,
    )
    :weigh(weight) => Server.farm.set_weight(
      Seen.of(WeightVersion { side_id: id, weight_revision: bill?.weight_revision else 0 }),
      weight,
    )
    :pay(customer, cents) => {
      seat = Seat.all[customer]
      payment_count = if bill is some(it) {
        it.statements.at(seat)?.payments.size else 0
      } else {
        0
      }

      Server.farm.record_payment(
        Seen.of(PaymentsVersion { side_id: id, seat, payment_count }),
        if cents < 0 { :refund } else { :payment },
        Amount.of(Usd.units(cents.abs())) else panic("that's in range"),
        "",
      )
    }
  })
}

// Moves, narrows, removes or brings back one of the sections that the farm began with.
fn change_cut_list(edit rng: Rng, here: Scene, original: [ListedSection]) {
  section = original[rng.below(original.size)].section
  current = here.farmer.send(Server.cut_list.sections())
  listed = current.first_where(it => it.section.name == section.name) else {
    _ = here.farmer.send(Server.cut_list.add(section))
    return
  }

  match rng.below(3) {
    0 => here.farmer.send(Server.cut_list.move(listed.id, none))
    1 if current.size > 1 => here.farmer.send(Server.cut_list.remove(Seen.of(listed)))
    else => {
      narrowed = Section { ..section, cuts: rng.sample(section.cuts, 2) }
      _ = here.farmer.send(Server.cut_list.update(listed.id, Edit.of(listed.section, narrowed)))
    }
  }
}

test "the server agrees with a plain model, whoever calls and in whatever order" (seed: sim.Seed)
    with scenarios {
  set_time_limit(2m)
  play(() => {
    here = Scene()
    clients = [copy here.ann, copy here.bo, copy here.farmer, joined("mal")]
    original = here.farmer.send(Server.cut_list.sections())
    var rng = random.new(seed)
    var model = Model { offered: original, rows: original.map(listed => Row { listed }) }
    var screens: List<Screens> = [
      Screens { seen: model, sheet: here.sheet(), preview: here.preview(), bill: none },
    ]
    has_money = rng.chance(0.7)
    for round in 0..rounds {
      if rng.chance(0.15) { change_cut_list(edit rng, here, original) }
      model.offered = here.farmer.send(Server.cut_list.sections())
      var racers = List<(Step, Call)>()
      money_count = if has_money { rng.below(3) } else { 0 }
      for index in 0..=money_count + rng.below(3) {
        age = if rng.chance(0.2) { rng.below(min(screens.size, 4)) } else { 0 }
        drawn = screens[screens.size - 1 - age]
        step = if index < money_count {
          draw_money_step(edit rng, drawn.seen)
        } else {
          draw_step(edit rng, drawn.seen, round)
        }

        racers.push((step, call_for(step, clients[Int(step.person)], drawn)))
      }

      results = tasks.map_index(racers.size, i => (racers[i].0, racers[i].1.send().status()))
      shown = look(here)
      explained = after_some_order(model, results, round, shown)
      expect explained is not none
      model = explained else return
      screens.push(Screens {
        seen: model,
        sheet: shown.sheet else return,
        preview: here.preview(),
        bill: shown.bill,
      })

      wait(1s)  // This gives each round's approvals a time of their own.
    }
  })
}
