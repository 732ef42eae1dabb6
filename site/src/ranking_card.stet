// Where a customer ranks one section's cuts, beside the other customer's ranking and the result.
import icons { Icon }
import extra/sortable { Sortable }
import widgets/dialog
import ../../share/cuts { Cut }
import ../../share/seats { Seat }
import ../../src/sheet { SheetLine }
import ../../src/sides
import ../../src/summary { Summary }
import ./wording

pub view RankingCard(side: Summary, line: SheetLine, seat: Seat) {
  live section = line.section

  // A change shows at once, and goes back by itself if it can't be saved.
  live unsaved = Server.sides.rank.pending.last_where(
    call => call.args.id == side.id and call.args.section_id == line.section_id
  )
  live mine: List<Text> = @unsaved?.args.ranking else line.rankings.at(seat)

  action save(ranking: List<Text>) {
    skip if running

    was = copy @mine
    if Server.sides.rank.pending.is_empty() and has_approval(side) {
      detail = "This clears the approvals, so you'll both need to approve the new sheet."
      if not await dialog.confirm("Change your ranking?", detail: detail, accept: "Change it") {
        return
      }
    }

    Server.sides.rank(side.id, line.section_id, was, ranking)
  }

  <div
    class="card ranking-card"
    class.disputed={line.outcome is :no_common_cut}
    role="group"
    aria-label={@section.name}
    tabindex="-1"
  >
    <header>
      <h2>{@section.name}</h2>
      <p class="muted">"About {@section.pounds} lb between you. {@section.description}"</p>
    </header>
    <div class="mine">
      <h3>"You'd accept"</h3>
      <RankingEditor section={@section} ranking={@mine} on.change={save(value)}/>
    </div>
    <div class="theirs">
      <h3>"{side.customers.at(seat.other()).name} would accept"</h3>
      <TheirRanking theirs={line.rankings.at(seat.other())} mine={@mine}/>
    </div>
    <Result side={side} line={line} seat={seat}/>
  </div>
}

fn has_approval(side: Summary) -> Bool {
  Seat.all.any(seat => side.customers.at(seat).approved_at is not none)
}

view RankingEditor(section: cuts.Section, ranking: List<Text>, on.change: List<Text>) {
  live accepted = ranking.filter_map(name => section.cut_named(name))

  fn reorder(move: sortable.Move<Text>) {
    var moved = copy ranking
    move.apply(edit moved, name => name)
    on.change(moved)
  }

  if not @accepted.is_empty() {
    <Sortable
      items={@accepted}
      id={cut => Text(cut.name)}
      name={cut => "{cut.name} for {section.name}"}
      label="Your ranking for {section.name}"
      on.move={reorder(value)}
    >
      view row(cut) {
        <span class="place">{wording.ordinal(ranking.find(cut.name) else 0)}</span>
        <CutName cut={cut}/>
        <button
          class="ghost icon small"
          aria-label="Drop {cut.name} for {section.name}"
          on.click={on.change(ranking.filter(name => name != cut.name))}
        >
          <Icon name={icons.x}/>
        </button>
      }
    </Sortable>
  }
  <div class="unaccepted">
    for cut in section.cuts if not ranking.has(cut.name) key cut.name {
      <button
        class="plain"
        aria-label="Accept {cut.name} for {section.name}"
        on.click={on.change(ranking + [Text(cut.name)])}
      >
        <Icon name={icons.plus}/>
        <CutName cut={cut}/>
      </button>
    }
  </div>
}

view CutName(cut: Cut) {
  <span class="cut-name"><b>{cut.name}</b><small class="muted">{cut.instructions}</small></span>
}

view TheirRanking(theirs: List<Text>, mine: List<Text>) {
  if theirs.is_empty() { <p class="muted">"Nothing ranked yet"</p> }
  <ol>
    for index, name in theirs key name {
      <li>
        <span class="place">{wording.ordinal(index)}</span>
        <span class="their-cut">{name}</span>
        if mine.has(name) { <span class="badge success">"You too"</span> }
      </li>
    }
  </ol>
}

view Result(side: Summary, line: SheetLine, seat: Seat) {
  match line.outcome {
    :unranked => <p class="result muted">
      <Icon name={icons.hourglass}/>{wording.waiting_note(side, line)}
    </p>
    :no_common_cut => <p class="result no-cut">
      <Icon name={icons.triangle_alert}/>
      <span>
        <strong>"No common choice. "</strong>
        "One of you needs to accept a cut from the other's list."
      </span>
    </p>
    :chosen(choice) => <p class="result has-cut">
      <Icon name={icons.check}/>
      <span><strong>"{choice.cut}: "</strong>{reason(side, line, seat)}</span>
    </p>
  }
}

fn reason(side: Summary, line: SheetLine, my_seat: Seat) -> Text {
  places = [my_seat, my_seat.other()]
    .filter_map(seat => "{wording.possessive(side, seat)} {try wording.place(line, seat)}")
    .join(" and ")
  if wording.tie_note(side, line) is some(tie) {
    "{places} choice. {tie}."
  } else {
    "{places} choice."
  }
}
