// One side, for its two customers and for farmers.
import ../../share/seats { Seat }
import ../../src/sheet { Sheet }
import ../../src/sides
import ./layout { Shell }
import ./ranking_card { RankingCard }
import ./status { ButcherDate }

view SideScreen(id: Text) at "/sides/{id}" in Shell {
  live proposal = await Server.sides.get(id)
  live side = @proposal.side

  <title>{@side.details.title}</title>
  <header>
    <hgroup>
      <h1>{@side.details.title}</h1>
      <p>"{status.who_shares(@side)} · To be cut " <ButcherDate side={@side}/></p>
    </hgroup>
  </header>
  if @side.my_seat is some(seat) { <Rankings proposal={@proposal} seat={seat}/> }
}

view Rankings(proposal: Sheet, seat: Seat) {
  <p class="muted">
    "Add every cut you'd be happy with, favorite first, and drag to reorder. You'll never get one that you leave out. Changes are saved as you go."
  </p>
  for line in proposal.lines {
    <RankingCard side={proposal.side} line={line} seat={seat}/>
  }
}
