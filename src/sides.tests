// These call the server directly, as anyone could.
import sim
import tasks
import server/scenarios { anonymous, kill, start }
import ./helpers/accounts { joined }
import ./helpers/scene { Scene }
import ./main { play }
import ./people

with scenarios

test "a ranking is saved for just that customer and that section" {
  play(() => {
    here = Scene()
    here.rank(here.bo, "Rib", ["Roast", "Steaks"])
    lines = here.sheet().lines
    expect lines.map(line => line.rankings.second.join(", ")) == ["", "Roast, Steaks", ""]
    expect lines.all(line => line.rankings.first.is_empty())
  })
}

test "a ranking can't repeat a cut, or have one that its section doesn't offer" {
  play(() => {
    here = Scene()
    for extra in ["Steaks", "Ground"] {
      expect here.rank(here.ann, "Rib", ["Steaks", extra]) fails e
        and e.message == "Rank only the cuts that this section offers, each once."
    }
  })
}

test "a ranking from a screen that's out of date doesn't replace a newer one" {
  play(() => {
    here = Scene()
    from_laptop = here.ranking_call(here.ann, "Rib", ["Steaks"])
    here.rank(here.ann, "Rib", ["Roast"])
    expect here.ann.send(from_laptop) fails e and e.message.contains("has changed since you saw it")
  })
}

test "a stranger can't see or rank a side, and a farmer can't rank it" {
  play(() => {
    (here, stranger) = (Scene(), joined("mal"))
    ranking = here.ranking_call(here.ann, "Rib", ["Steaks"])
    expect anonymous().send(Server.sides.get(here.side_id)) fails e and e.kind is :signed_out
    expect stranger.send(Server.sides.get(here.side_id)) fails e and e.kind is :not_found
    expect stranger.send(ranking) fails e and e.kind is :not_found
    expect here.farmer.send(ranking) fails e and e.kind is :forbidden
  })
}

// ## Approving

test "any change of ranking clears both approvals, even if the cuts stay the same" {
  play(() => {
    here = Scene()
    here.reach_agreement()
    expect here.sheet().side.stage is :approved
    here.rank(here.ann, "Round", ["Roast", "Steaks", "Ground"])
    expect here.approvers().is_empty() and here.sheet().side.stage is :approving
  })
}

test "sending the same ranking again isn't a change" {
  play(() => {
    here = Scene()
    here.reach_agreement()
    here.rank(here.bo, "Round", ["Ground"])
    expect here.approvers() == ["ann", "bo"]
  })
}

test "disabling a customer's account leaves their approval standing" {
  play(() => {
    here = Scene()
    here.reach_agreement()
    here.farmer.send(Server.people.set_disabled(here.bo_id, true))
    here.lock()
    expect here.approvers() == ["ann", "bo"]
  })
}

test "an approval of an outdated sheet is refused, even if the ranking was changed back" {
  play(() => {
    here = Scene()
    here.rank_everything()
    outdated = here.approval_call(here.ann)
    here.rank(here.bo, "Round", ["Roast"])
    expect here.ann.send(outdated) fails e and e.message.contains("has changed since you saw it")
    here.rank(here.bo, "Round", ["Ground"])
    expect here.ann.send(outdated) fails e and e.message.contains("has changed since you saw it")
    expect here.approvers().is_empty()
  })
}

test "a sheet can't be approved while a section is unranked or disputed" {
  play(() => {
    here = Scene()
    here.rank_everything()
    here.rank(here.ann, "Round", [])
    expect here.approve(here.bo) fails e and e.message.contains("Every section needs a cut")
    here.rank(here.ann, "Round", ["Roast"])
    expect here.approve(here.bo) fails e and e.message.contains("Every section needs a cut")
  })
}

test "only a side's customers approve, and each withdraws just their own approval" {
  play(() => {
    (here, stranger) = (Scene(), joined("mal"))
    here.reach_agreement()
    for call in [here.approval_call(here.ann), here.withdrawal_call(here.ann)] {
      expect stranger.send(call) fails e and e.kind is :not_found
      expect here.farmer.send(call) fails e and e.kind is :forbidden
    }

    here.withdraw(here.bo)
    expect here.approvers() == ["ann"]
  })
}

// ## At the same time, and through failures
// By itself, `simulate` tries only a few orders of a scene this long. Each seed adds another.

test "an approval that races a change of ranking never survives it" (_seed: sim.Seed) {
  play(() => {
    here = Scene()
    here.rank_everything()
    racers = [
      (copy here.ann, here.approval_call(here.ann)),
      (copy here.bo, here.ranking_call(here.bo, "Round", ["Roast"])),
    ]
    simulate(only: [], () => {
      replies = tasks.map_index(2, i => racers[i].0.post_call(racers[i].1))
      expect replies[1].status() == 200 and here.approvers().is_empty()
    })
  })
}

test "two customers can rank one section at once, and then approve at once" (_seed: sim.Seed) {
  play(() => {
    here = Scene()
    here.rank_everything()
    both = [copy here.ann, copy here.bo]
    simulate(only: [], () => {
      _ = tasks.map_index(2, i => both[i].post_call(here.ranking_call(both[i], "Rib", ["Roast"])))
      rankings = here.sheet().lines[1].rankings
      expect rankings.first == ["Roast"] and rankings.second == ["Roast"]

      approvals = both.map(customer => here.approval_call(customer))
      _ = tasks.map_index(2, i => both[i].post_call(approvals[i]))
      expect here.approvers() == ["ann", "bo"]
    })
  })
}

test "an approved sheet is the same after a restart" {
  play(() => {
    here = Scene()
    here.reach_agreement()
    before = here.sheet()
    kill()
    start([])
    expect here.sheet() == before
  })
}

test "a crash never leaves a new ranking under the old approvals" {
  play(() => {
    here = Scene()
    here.reach_agreement()
    change = here.ranking_call(here.bo, "Round", ["Roast"])
    _ = simulate(() => here.bo.post_call(change))
    expect (here.sheet().lines[2].rankings.second == ["Roast"]) == here.approvers().is_empty()
  })
}
