// These call the server directly, as anyone could.
import server/scenarios { anonymous }
import ./account { joined }
import ./main { play }
import ./scene { Scene }

with scenarios

test "a ranking is saved for just that customer and that section" {
  play(() => {
    here = Scene()
    here.rank(here.bo, "Rib", ["Roast", "Steaks"])
    lines = here.sheet().lines
    expect lines.map(line => line.rankings.second.join(", ")) == ["", "Roast, Steaks", ""]
    expect lines.all(line => line.rankings.first.is_empty())
  })
}

test "a ranking can't repeat a cut, or have one that its section doesn't offer" {
  play(() => {
    here = Scene()
    for extra in ["Steaks", "Ground"] {
      expect here.rank(here.ann, "Rib", ["Steaks", extra]) fails e
        and e.message == "Rank only the cuts that this section offers, each once."
    }
  })
}

test "a ranking from a screen that's out of date doesn't replace a newer one" {
  play(() => {
    here = Scene()
    from_laptop = here.ranking_call(here.ann, "Rib", ["Steaks"])
    here.rank(here.ann, "Rib", ["Roast"])
    expect here.ann.send(from_laptop) fails e and e.message.contains("has changed since you saw it")
  })
}

test "a stranger can't see or rank a side, and a farmer can't rank it" {
  play(() => {
    (here, stranger) = (Scene(), joined("mal"))
    ranking = here.ranking_call(here.ann, "Rib", ["Steaks"])
    expect anonymous().send(Server.sides.get(here.side_id)) fails e and e.kind is :signed_out
    expect stranger.send(Server.sides.get(here.side_id)) fails e and e.kind is :not_found
    expect stranger.send(ranking) fails e and e.kind is :not_found
    expect here.farmer.send(ranking) fails e and e.kind is :forbidden
  })
}
