// The first screen. A customer gets their own sides, and a farmer gets everyone's.
import icons { Icon }
import ../../share/billing { Usd }
import ../../src/account
import ../../src/bill { SideBalances }
import ../../src/bills
import ../../src/sides
import ../../src/summary { Summary }
import ./farm_home { FarmHome }
import ./layout { Shell }
import ./status { ButcherDate, Progress, StageBadge }

view HomeScreen() at "/" in Shell {
  live is_farmer = await Server.account.is_farmer()
  live listed = await Server.sides.list()
  live billed = await Server.bills.balances()

  if @is_farmer {
    <FarmHome sides={@listed} billed={@billed}/>
  } else {
    <CustomerHome mine={@listed} billed={@billed}/>
  }
}

view CustomerHome(mine: List<Summary>, billed: List<SideBalances>) {
  <h1>"Your beef"</h1>
  if mine.is_empty() {
    <div class="empty">
      <Icon name={icons.beef}/>
      <h2>"You don't have a side yet"</h2>
      <p>
        "Tell the farm that you've joined. Once they pair you with someone, your side will be here."
      </p>
    </div>
  }
  <div class="side-cards">
    for side in mine {
      <SideCard side={side} balance={my_balance(side, billed)}/>
    }
  </div>
}

fn my_balance(side: Summary, billed: [SideBalances]) -> Usd? {
  found = try billed.first_where(it => it.side_id == side.id)
  found.balances.at(try side.my_seat)
}

view SideCard(side: Summary, balance: Usd?) {
  <a class="card stack side-card" href="/sides/{side.id}" aria-label={side.details.title}>
    <div class="row">
      <h2>{side.details.title}</h2><span class="end"><StageBadge stage={side.stage}/></span>
    </div>
    <p class="muted">"{status.who_shares(side)} · To be cut " <ButcherDate side={side}/></p>
    <Progress side={side}/>
    if balance is some(owed) {
      <strong class="balance">{billing.balance_in_words(owed)}</strong>
    }
    <p class="next-step">{status.next_step(side)}<Icon name={icons.arrow_right}/></p>
  </a>
}
