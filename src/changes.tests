import test_tabs { css, wait }
import server/scenarios
import ./main { play }
import ./scene { Scene }
import ./sides

test "a section that's added, dropped or cut differently is a change" {
  rib = Order { section: "Rib", cut: "Steaks", instructions: "1 in" }
  (thick, tail, shank) = (
    Order { ..rib, instructions: "2 in" },
    Order { ..rib, section: "Tail" },
    Order { ..rib, section: "Shank" },
  )
  expect between([rib, tail], [tail, rib]).is_empty()
  expect between([rib, tail], [thick, shank]) == [
    Change { section: "Rib", was: rib, now: thick },
    Change { section: "Tail", was: tail, now: none },
    Change { section: "Shank", was: none, now: shank },
  ]
}

test "a customer whose approval is cleared sees each cut that has changed"
    with scenarios, test_tabs {
  play(() => {
    here = Scene()
    here.rank_everything()
    here.approve(here.ann)
    tab = here.ann.open_tab(here.address())
    here.rank(here.bo, "Chuck", ["Ground", "Roast", "Steaks"])
    wait(2s)
    expect tab.texts(css(".change-notice p")) == ["The cuts are the same as when you approved."]

    // The chuck is no longer a tie, so Ann's turn moves to the rib.
    here.rank(here.bo, "Chuck", ["Ground"])
    tab.reload()
    expect tab.texts(css(".change-notice p"))
      == ["Chuck: was Roast, and is now Ground.", "Rib: was Steaks, and is now Roast."]
    expect here.bo.open_tab(here.address()).count(css(".change-notice")) == 0

    for button in ["Approve this sheet", "Withdraw approval"] {
      tab.click(button)
      expect tab.count(css(".change-notice")) == 0
    }
  })
}

test "withdrawing an approval that's just been cleared doesn't hide what changed" with scenarios {
  play(() => {
    here = Scene()
    here.reach_agreement()
    here.rank(here.bo, "Round", ["Roast"])
    here.withdraw(here.ann)
    changed = here.ann.send(Server.sides.get(here.side_id)).since_my_approval else []
    expect changed.map(change => change.section) == ["Round"]
  })
}
