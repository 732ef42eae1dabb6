// What the page shows of a sheet as its customers rank.
import test_tabs { css, wait }
import server/scenarios
import ./main { play }
import ./scene { Scene }

with scenarios, test_tabs

test "each customer sees the other's ranking, a dispute, and the cut that settles it" {
  play(() => {
    here = Scene()
    (ann, bo) = (here.ann.open_tab(here.address()), here.bo.open_tab(here.address()))
    ann.click("Accept Roast for Chuck")
    ann.click("Accept Steaks for Rib")
    wait(2s)
    bo.click("Accept Ground for Chuck")
    expect bo.texts(css(".their-cut")) == ["Roast", "Steaks"]
    expect bo.texts(css(".result")) == [
      "No common choice. One of you needs to accept a cut from the other's list.",
      "Waiting for your ranking",
      "Not ranked yet",
    ]

    bo.click("Accept Roast for Chuck")
    wait(2s)
    expect ann.texts(css(".result"))
      == ["Roast: your 1st and bo's 2nd choice.", "Waiting for bo's ranking", "Not ranked yet"]
    expect ann.texts(css(".theirs li:has(.badge) .their-cut")) == ["Roast"]
  })
}

test "a customer reorders their cuts, and drops one" {
  play(() => {
    here = Scene()
    here.rank(here.ann, "Chuck", ["Steaks", "Roast", "Ground"])
    here.rank(here.bo, "Chuck", ["Steaks", "Roast"])
    tab = here.ann.open_tab(here.address())
    tab.click("Move Steaks for Chuck")
    tab.press("down")
    tab.press("enter")
    tab.click("Drop Ground for Chuck")
    expect here.sheet().lines[0].rankings.first == ["Roast", "Steaks"]
    expect tab.texts(css(".mine li .place, .mine li b")) == ["1st", "Roast", "2nd", "Steaks"]
    expect tab.is_visible("Roast: your 1st and bo's 2nd choice. A tie, and your turn.")
  })
}

test "quick clicks on a bad network are all saved, once each and in order" {
  play(() => {
    here = Scene()
    tab = here.ann.open_tab(here.address())
    tab.set_network(each(:lost_reply(1), :lost_request(1), :late_request(2s)))
    for cut in ["Ground", "Steaks", "Roast"] { tab.click("Accept {cut} for Chuck") }
    wait(45s)
    expect here.sheet().lines[0].rankings.first == ["Ground", "Steaks", "Roast"]
    expect here.sheet().revision == 4
  })
}
