// One side, for its two customers and for farmers.
import widgets/tabs
import ../../share/seats { Seat }
import ../../src/account
import ../../src/bills
import ../../src/conversation
import ../../src/sheet { Sheet }
import ../../src/sides
import ./approvals { ApprovalBar, ApprovalList }
import ./beef_chart { BeefChart }
import ./bill_panel { BillPanel }
import ./change_notice { ChangeNotice }
import ./farmer_tools { FarmerTools }
import ./freezer { Freezer }
import ./layout { Shell }
import ./messages_panel { EntryList, MessageForm }
import ./ranking_card { RankingCard }
import ./sheet_table { SheetTable }
import ./status { ButcherDate, StageBadge }

table Tab  | label: Str {
  ranking  | "Rank your cuts"
  sheet    | "Cutting sheet"
  bill     | "Bill"
  messages | "Messages"
}

view SideScreen(id: Text, edit show: Tab? = none) at "/sides/{id}" in Shell {
  live proposal = await Server.sides.get(id)
  live talk = await Server.conversation.latest(id)
  live bill = await Server.bills.get(id)
  live is_farmer = await Server.account.is_farmer()
  live side = @proposal.side
  live message_count = @talk.entries.count(entry => entry.message is not none)
  live active_seat = if @side.stage.is_locked { none } else { @side.my_seat }
  live offered = Tab.all.filter(it => match it {
    :ranking => @active_seat is not none
    :bill => @bill is not none
    :sheet | :messages => true
  })

  // This is a var so that ranking the last section doesn't switch tabs under the customer.
  var opening_tab = if @side.stage is :ranking | :disputed { Tab.ranking } else { Tab.sheet }
  live current = @offered.first_where(it => it == (@show else @opening_tab)) else Tab.sheet

  <title>{@side.details.title}</title>
  <header>
    <hgroup>
      <h1>{@side.details.title}</h1>
      <p>"{status.who_shares(@side)} · To be cut " <ButcherDate side={@side}/></p>
    </hgroup>
    if @is_farmer { <FarmerTools proposal={@proposal}/> }
  </header>
  <div class="side">
    <Standing proposal={@proposal}/>
    <div class="work">
      <tabs.Tabs
        id="side"
        aria-label="This side"
        items={@offered}
        selected={@current}
        on.select={@show = value}
      >
        view label(item) {
          {item.label}
          if item is :messages and @message_count > 0 { " ({@message_count})" }
        }
      </tabs.Tabs>
      <tabs.Panel id="side" class="stack">
        // This is drawn on every tab, so that it keeps an unsent message.
        <MessageForm side_id={id} is_hidden={@current != :messages}/>
        match @current {
          :ranking => if @active_seat is some(seat) { <Rankings proposal={@proposal} seat={seat}/> }
          :sheet => <ProposedSheet proposal={@proposal} seat={@active_seat}/>
          :bill => if @bill is some(bill) {
            <BillPanel side={@side} bill={bill} is_farmer={@is_farmer}/>
          }
          :messages => <EntryList talk={@talk}/>
        }
      </tabs.Panel>
    </div>
  </div>
}

view Standing(proposal: Sheet) {
  <aside class="card stack" aria-label="Where this side stands">
    <div class="stack stage">
      <div><StageBadge stage={proposal.side.stage}/></div>
      <p class="next-step" role="status">{status.next_step(proposal.side)}</p>
    </div>
    <div class="stack figures">
      <BeefChart lines={proposal.lines}/>
      <Freezer lines={proposal.lines}/>
      <ApprovalList side={proposal.side}/>
    </div>
  </aside>
}

view Rankings(proposal: Sheet, seat: Seat) {
  <p class="muted">
    "Add every cut you'd be happy with, favorite first, and drag to reorder. You'll never get one that you leave out. Changes are saved as you go."
  </p>
  for line in proposal.lines {
    <RankingCard side={proposal.side} line={line} seat={seat}/>
  }
  <div class="action-bar">
    <p>"That's every section. See what the two of you would get."</p>
    <a class="button primary" href="/sides/{proposal.side.id}?show=sheet">"Review the sheet"</a>
  </div>
}

view ProposedSheet(proposal: Sheet, seat: Seat?) {
  if seat is some(mine) { <ChangeNotice proposal={proposal} seat={mine}/> }
  <p class="muted">
    "Each section gets the cut that both accept with the best combined rank. Ties go to each customer in turn, starting with {proposal.side.customers.first.name}."
  </p>
  <div class="cuts"><SheetTable proposal={proposal}/></div>
  if seat is some(mine) { <ApprovalBar proposal={proposal} seat={mine}/> }
}
