import calls { Seen }
import random { Rng }
import sim
import test_tabs { css, wait }
import server/scenarios { TestClient, kill, start }
import ../share/cuts { Cut, Name }
import ./conversation
import ./cut_list
import ./helpers/accounts { signed_in }
import ./helpers/inbox { approve_again, emails_to, once_quiet }
import ./helpers/scene { Scene }
import ./helpers/sections { edit_section, listed, remove_section, rename_section, section_with }
import ./main { play }
import ./people
import ./sheet { SheetLine }
import ./sides

// Compares an approval that has no ids with a sheet of these orders.
fn by_name(approved: [Order], current: [Order]) -> List<Change> {
  lines = current.map(order => Line {
    section_id: order.section_id else panic("a sheet's own orders have ids"),
    section: section_with(Name(order.section), ["Steaks"]),
  })

  between(approved, lines, current)
}

fn with_id(order: Order) -> Order { Order { ..order, section_id: "id of {order.section}" } }

test "going by names, a section that's added, dropped or cut differently is a change" {
  rib = Order { section: "Rib", cut: "Steaks", instructions: "1 in" }
  (thick, tail, shank) = (
    with_id(Order { ..rib, instructions: "2 in" }),
    Order { ..rib, section: "Tail" },
    with_id(Order { ..rib, section: "Shank" }),
  )
  expect by_name([rib, tail], [with_id(tail), with_id(rib)]).is_empty()
  expect by_name([rib, tail], [thick, shank]) == [
    Change { label: "Rib", was: rib, now: thick },
    Change { label: "Tail", was: tail, now: none },
    Change { label: "Shank", was: none, now: shank },
  ]
}

test "a customer whose approval is cleared sees each cut that has changed"
    with scenarios, test_tabs {
  play(() => {
    here = Scene()
    here.rank_everything()
    here.approve(here.ann)
    tab = here.ann.open_tab(here.address())
    here.rank(here.bo, "Chuck", ["Ground", "Roast", "Steaks"])
    wait(2s)
    expect tab.texts(css(".change-notice p")) == ["The cuts are the same as when you approved."]

    // The chuck is no longer a tie, so Ann's turn moves to the rib.
    here.rank(here.bo, "Chuck", ["Ground"])
    tab.reload()
    expect tab.texts(css(".change-notice p"))
      == ["Chuck: was Roast, and is now Ground.", "Rib: was Steaks, and is now Roast."]
    expect here.bo.open_tab(here.address()).count(css(".change-notice")) == 0

    for button in ["Approve this sheet", "Withdraw approval"] {
      tab.click(button)
      expect tab.count(css(".change-notice")) == 0
    }
  })
}

test "withdrawing an approval that's just been cleared doesn't hide what changed" with scenarios {
  play(() => {
    here = Scene()
    here.reach_agreement()
    here.rank(here.bo, "Round", ["Roast"])
    here.withdraw(here.ann)
    changed = here.ann.send(Server.sides.get(here.side_id)).since_my_approval else []
    expect changed.map(change => change.label) == ["Round"]
  })
}

const same_cuts: Text = "The cuts are the same as when you approved."
const turns_shift: Text = "One change can shift whose turn it is in the ties below it."

// What this customer's notice says below its heading, if the prices are the same.
fn whole_notice(reader: TestClient, here: Scene) -> List<Text> {
  tab = reader.open_tab("{here.address()}?show=sheet")
  lines = tab.texts(css(".change-notice :is(p, small)"))
  tab.close()
  lines.filter(line => line != "The prices are the same as when you approved.")
}

// What Ann's notice says about the sections.
fn anns_notice(here: Scene) -> List<Text> {
  whole_notice(here.ann, here).filter(line => line != turns_shift)
}

test "new instructions are in the notice, which only speaks of turns once two cuts have changed"
    with scenarios, test_tabs {
  play(() => {
    (here, since) = (Scene.three_sections_agreed().run_by_fay(), once_quiet())
    edit_section(here.farmer, "Rib", it => { it.cuts[0].instructions = "2 in thick" })
    here.update_sections()
    wait(5m)
    updated = "The farm updated the sections, so the sheet needs a fresh look."
    for name in ["ann", "bo"] {
      expect emails_to(name, since) == ["{updated} {approve_again}"]
    }

    rib: Text = "Rib: still Steaks, but with new instructions."
    expect whole_notice(here.ann, here) == [rib]

    here.rank(here.bo, "Round", ["Roast"])
    expect whole_notice(here.ann, here)
      == [rib, "Round: was Ground, and is now Roast.", turns_shift]
  })
}

test "a late ranking of a removed section is refused, and the notice says that it has no cut"
    with scenarios, test_tabs {
  play(() => {
    here = Scene.three_sections_agreed().run_by_fay()
    late = here.ranking_call(here.ann, "Rib", ["Steaks"])
    remove_section(here.farmer, "Rib")
    here.update_sections()
    before = (here.sheet(), here.history())
    expect here.ann.send(late) fails e
      and e.message == "The farm has taken that section off this side."
    expect (here.sheet(), here.history()) == before
    expect whole_notice(here.ann, here) == ["Rib: was Steaks, and now has no cut."]
  })
}

test "a customer who was disabled when his approval was cleared is told with the next news"
    with scenarios, test_tabs {
  play(() => {
    (here, since) = (Scene.three_sections_agreed().run_by_fay(), once_quiet())
    here.farmer.send(Server.people.set_disabled(here.bo_id, true))
    here.rank(here.ann, "Chuck", ["Ground"])
    wait(5m)
    here.farmer.send(Server.people.set_disabled(here.bo_id, false))
    wait(1h)
    expect since.outgoing_calls("MAIL").is_empty()

    here.farmer.send(Server.conversation.write(here.side_id, "Welcome back."))
    wait(5m)
    expect emails_to("bo", since) == ["The farm wrote a message. {approve_again}"]
    expect whole_notice(signed_in("bo"), here)
      == ["Chuck: was Roast, and is now Ground.", "Rib: was Steaks, and is now Roast.", turns_shift]
  })
}

// ## Renamed sections

test "a renamed section is given its new name, and so is a later change of its cut"
    with scenarios, test_tabs {
  play(() => {
    here = Scene.three_sections_agreed()
    rename_section(here.farmer, "Chuck", "Shoulder")
    here.update_sections()
    expect anns_notice(here) == ["Chuck is now called Shoulder.", same_cuts]

    here.rank(here.bo, "Shoulder", ["Ground"])
    for _ in 0..2 {
      expect anns_notice(here) == [
        "Chuck is now called Shoulder.",
        "Shoulder: was Roast, and is now Ground.",
        "Rib: was Steaks, and is now Roast.",
      ]

      kill()
      start([])
    }
  })
}

test "two sections that swap names keep their cuts" with scenarios, test_tabs {
  play(() => {
    here = Scene.three_sections_agreed()
    rename_section(here.farmer, "Chuck", "Spare")
    rename_section(here.farmer, "Round", "Chuck")
    rename_section(here.farmer, "Spare", "Round")
    here.update_sections()
    expect anns_notice(here)
      == ["Chuck is now called Round.", "Round is now called Chuck.", same_cuts]
  })
}

test "a section that takes a removed one's name isn't mistaken for it" with scenarios, test_tabs {
  play(() => {
    here = Scene.three_sections_agreed()
    remove_section(here.farmer, "Round")
    edit_section(here.farmer, "Chuck", it => {
      it.name = "Round"
      it.cuts[1].instructions = "4 lb each"
    })

    here.update_sections()
    expect anns_notice(here) == [
      "Chuck is now called Round.",
      "Round: still Roast, but with new instructions.",
      "The earlier Round: was Ground, and now has no cut.",
    ]
  })
}

test "a section that's removed and typed in again is still known by its name"
    with scenarios, test_tabs {
  play(() => {
    here = Scene.three_sections_agreed()
    round = listed(here.farmer, "Round")
    remove_section(here.farmer, "Round")
    _ = here.farmer.send(Server.cut_list.add(round.section))
    here.update_sections()
    expect anns_notice(here) == ["Round: was Ground, and now has no cut."]
    for customer in [here.ann, here.bo] { here.rank(customer, "Round", ["Ground"]) }
    expect anns_notice(here) == [same_cuts]
  })
}

// ## Whatever happens to the sections

const section_names: List<Name> = ["Chuck", "Rib", "Round", "Shoulder", "Neck"]

// There are few names, so that they often pass from one section to another.
fn change_cut_list(edit rng: Rng, here: Scene) {
  offered = here.farmer.send(Server.cut_list.sections())
  chosen = offered[rng.below(offered.size)]
  unused = section_names.filter(name => offered.all(it => it.section.name != name))
  name = unused[rng.below(unused.size)]
  match rng.below(8) {
    0 if offered.size > 1 => remove_section(here.farmer, chosen.section.name)
    1 if offered.size < 4 =>
      _ = here.farmer.send(Server.cut_list.add(section_with(name, ["Steaks", "Roast"])))
    2 => here.farmer.send(Server.cut_list.move(chosen.id, none))
    3 => edit_section(here.farmer, chosen.section.name, it => {
      for edit cut in it.cuts {
        cut.instructions = if cut.instructions == "Thin" { "Thick" } else { "Thin" }
      }
    })
    else => rename_section(here.farmer, chosen.section.name, name)
  }
}

fn cut_of(line: SheetLine) -> Cut? {
  :chosen(choice) = line.outcome else return none
  line.section.cut_named(choice.cut)
}

// What the notice has to say, in any order, given the sheet that was approved and the one that's
// there now.
fn plain_notice(approved: [SheetLine], current: [SheetLine]) -> List<Text> {
  var renames = List<Text>(), changed = List<Text>()
  var added = current.filter(line => approved.all(it => it.section_id != line.section_id))
  for was in approved {
    (old_name, old_cut) = (was.section.name, cut_of(was) else panic("it was approved"))
    kept = current.first_where(it => it.section_id == was.section_id)
    retyped = if kept is none { added.first_where(it => it.section.name == old_name) } else { none }
    now = kept else retyped else {
      is_reused = current.any(it => it.section.name == old_name)
      label: Text = if is_reused { "The earlier {old_name}" } else { old_name }
      changed.push("{label}: was {old_cut.name}, and now has no cut.")
      continue
    }

    name = now.section.name
    if name != old_name { renames.push("{old_name} is now called {name}.") }
    match cut_of(now) {
      none => changed.push("{name}: was {old_cut.name}, and now has no cut.")
      some(cut) if cut.name != old_cut.name =>
        changed.push("{name}: was {old_cut.name}, and is now {cut.name}.")
      some(cut) if cut.instructions != old_cut.instructions =>
        changed.push("{name}: still {cut.name}, but with new instructions.")
      else => {}
    }

    added.retain(it => it.section_id != now.section_id)
  }

  for line in added.filter(it => cut_of(it) is not none) {
    changed.push("{line.section.name}: new on this sheet.")
  }

  renames + if changed.is_empty() { [same_cuts] } else { changed }
}

test "the notice gives each new name and each changed cut, whatever happens to the sections" (
  seed: sim.Seed,
) with scenarios, test_tabs {
  set_time_limit(2m)
  play(() => {
    here = Scene()
    here.reach_agreement()
    var rng = random.new(seed), approved = here.sheet()
    for _ in 0..12 {
      for _ in 0..rng.below(4) { change_cut_list(edit rng, here) }
      here.update_sections()
      if rng.chance(0.4) { here.accept_every_cut() }
      if rng.chance(0.6) {
        lines = here.sheet().lines
        section = lines[rng.below(lines.size)].section
        here.rank(here.bo, section.name, rng.sample(section.cuts, 1).map(cut => Text(cut.name)))
      }

      current = here.sheet()
      if current.revision == approved.revision { continue }
      expect anns_notice(here).sorted() == plain_notice(approved.lines, current.lines).sorted()
      if current.side.stage is :approving and rng.chance(0.4) {
        here.approve(here.ann)
        approved = current
      }
    }
  })
}
