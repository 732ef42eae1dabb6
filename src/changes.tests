import calls { Seen }
import test_tabs { css, wait }
import server/scenarios { kill, start }
import ../share/cuts { Name }
import ./cut_list
import ./main { play }
import ./scene { Scene }
import ./section_update { edit_section, listed }
import ./sides

test "a section that's added, dropped or cut differently is a change" {
  rib = Order { section: "Rib", cut: "Steaks", instructions: "1 in" }
  (thick, tail, shank) = (
    Order { ..rib, instructions: "2 in" },
    Order { ..rib, section: "Tail" },
    Order { ..rib, section: "Shank" },
  )
  expect between([rib, tail], [tail, rib]).is_empty()
  expect between([rib, tail], [thick, shank]) == [
    Change { section: "Rib", was: rib, now: thick },
    Change { section: "Tail", was: tail, now: none },
    Change { section: "Shank", was: none, now: shank },
  ]
}

test "a customer whose approval is cleared sees each cut that has changed"
    with scenarios, test_tabs {
  play(() => {
    here = Scene()
    here.rank_everything()
    here.approve(here.ann)
    tab = here.ann.open_tab(here.address())
    here.rank(here.bo, "Chuck", ["Ground", "Roast", "Steaks"])
    wait(2s)
    expect tab.texts(css(".change-notice p")) == ["The cuts are the same as when you approved."]

    // The chuck is no longer a tie, so Ann's turn moves to the rib.
    here.rank(here.bo, "Chuck", ["Ground"])
    tab.reload()
    expect tab.texts(css(".change-notice p"))
      == ["Chuck: was Roast, and is now Ground.", "Rib: was Steaks, and is now Roast."]
    expect here.bo.open_tab(here.address()).count(css(".change-notice")) == 0

    for button in ["Approve this sheet", "Withdraw approval"] {
      tab.click(button)
      expect tab.count(css(".change-notice")) == 0
    }
  })
}

test "withdrawing an approval that's just been cleared doesn't hide what changed" with scenarios {
  play(() => {
    here = Scene()
    here.reach_agreement()
    here.rank(here.bo, "Round", ["Roast"])
    here.withdraw(here.ann)
    changed = here.ann.send(Server.sides.get(here.side_id)).since_my_approval else []
    expect changed.map(change => change.section) == ["Round"]
  })
}

// ## Renamed sections

const same_cuts: Text = "The cuts are the same as when you approved."

fn rename(here: Scene, was: Str, now: Name) {
  edit_section(here.farmer, was, it => { it.name = now })
}

// What Ann's notice says about the sections.
fn anns_notice(here: Scene) -> List<Text> {
  tab = here.ann.open_tab("{here.address()}?show=sheet")
  lines = tab.texts(css(".change-notice p"))
  tab.close()
  lines.filter(line => line != "The prices are the same as when you approved.")
}

test "a renamed section is given its new name, and so is a later change of its cut"
    with scenarios, test_tabs {
  play(() => {
    here = Scene.agreed()
    rename(here, "Chuck", "Shoulder")
    here.update_sections()
    expect anns_notice(here) == ["Chuck is now called Shoulder.", same_cuts]

    here.rank(here.bo, "Shoulder", ["Ground"])
    for _ in 0..2 {
      expect anns_notice(here) == [
        "Chuck is now called Shoulder.",
        "Shoulder: was Roast, and is now Ground.",
        "Rib: was Steaks, and is now Roast.",
      ]

      kill()
      start([])
    }
  })
}

test "two sections that swap names keep their cuts" with scenarios, test_tabs {
  play(() => {
    here = Scene.agreed()
    rename(here, "Chuck", "Spare")
    rename(here, "Round", "Chuck")
    rename(here, "Spare", "Round")
    here.update_sections()
    expect anns_notice(here)
      == ["Chuck is now called Round.", "Round is now called Chuck.", same_cuts]
  })
}

test "a section that takes a removed one's name isn't mistaken for it" with scenarios, test_tabs {
  play(() => {
    here = Scene.agreed()
    here.farmer.send(Server.cut_list.remove(Seen.of(listed(here.farmer, "Round"))))
    edit_section(here.farmer, "Chuck", it => {
      it.name = "Round"
      it.cuts[1].instructions = "4 lb each"
    })

    here.update_sections()
    expect anns_notice(here) == [
      "Chuck is now called Round.",
      "Round: still Roast, but with new instructions.",
      "The earlier Round: was Ground, and now has no cut.",
    ]
  })
}

test "a section that's removed and typed in again is still known by its name"
    with scenarios, test_tabs {
  play(() => {
    here = Scene.agreed()
    round = listed(here.farmer, "Round")
    here.farmer.send(Server.cut_list.remove(Seen.of(round)))
    _ = here.farmer.send(Server.cut_list.add(round.section))
    here.update_sections()
    expect anns_notice(here) == ["Round: was Ground, and now has no cut."]
    for customer in [here.ann, here.bo] { here.rank(customer, "Round", ["Ground"]) }
    expect anns_notice(here) == [same_cuts]
  })
}
