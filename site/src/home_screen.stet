// The first screen. A customer gets their own sides, and a farmer gets everyone's.
import icons { Icon }
import ../../src/account
import ../../src/sides
import ../../src/summary { Summary }
import ./farm_home { FarmHome }
import ./layout { Shell }
import ./status { ButcherDate, Progress, StageBadge }

view HomeScreen() at "/" in Shell {
  live is_farmer = await Server.account.is_farmer()
  live listed = await Server.sides.list()

  if @is_farmer { <FarmHome sides={@listed}/> } else { <CustomerHome mine={@listed}/> }
}

view CustomerHome(mine: List<Summary>) {
  <h1>"Your beef"</h1>
  if mine.is_empty() {
    <div class="empty">
      <Icon name={icons.beef}/>
      <h2>"You don't have a side yet"</h2>
      <p>
        "Tell the farm that you've joined. Once they pair you with someone, your side will be here."
      </p>
    </div>
  }
  <div class="side-cards">
    for side in mine { <SideCard side={side}/> }
  </div>
}

view SideCard(side: Summary) {
  <a class="card stack side-card" href="/sides/{side.id}" aria-label={side.details.title}>
    <div class="row">
      <h2>{side.details.title}</h2><span class="end"><StageBadge stage={side.stage}/></span>
    </div>
    <p class="muted">"{status.who_shares(side)} · To be cut " <ButcherDate side={side}/></p>
    <Progress side={side}/>
    <p class="next-step">{status.next_step(side)}<Icon name={icons.arrow_right}/></p>
  </a>
}
