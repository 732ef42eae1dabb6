import calls { Edit, Seen }
import random { Rng }
import sim
import server/scenarios { Checkpoint, TestClient, checkpoint, kill, set_peer, start, wait }
import ../share/billing { Prices }
import ../share/seats { Seat }
import ./account
import ./conversation
import ./cut_list
import ./helpers/accounts { invited, person_renaming_call, rename_person, signed_in }
import ./helpers/inbox { emails_to, news_for, once_quiet, ready }
import ./helpers/scene { Scene, beef_at, usual_prices }
import ./main { play }
import ./people
import ./sides

with scenarios

test "both customers are sent a link to their new side, even after a restart" {
  play(() => {
    (here, since) = (Scene(), checkpoint())
    kill()
    start([])
    wait(5m)
    for name in ["ann", "bo"] {
      expect news_for(name, since) == ["The farm opened this side for ranking."]
    }

    expect since.outgoing_calls("MAIL")
      .all(email => email.contains("https://app.example{here.address()}"))
  })
}

test "the other customer hears of an approval, and the farmer only of the second" {
  play(() => {
    (here, since) = (Scene(), once_quiet())
    here.rank_everything()
    here.approve(here.ann)
    wait(5m)
    here.approve(here.bo)
    wait(5m)
    expect news_for("bo", since) == ["The other customer approved the sheet."]
    expect news_for("ann", since) == ["The other customer approved the sheet. {ready}"]
    expect news_for("admin", since) == ["A customer approved the sheet. {ready}"]
  })
}

test "a burst of messages gets one email, which doesn't quote them" {
  play(() => {
    (here, since) = (Scene(), once_quiet())
    for _ in 0..3 {
      here.ann.send(Server.conversation.write(here.side_id, "Hello?"))
      wait(20s)
    }

    wait(5m)
    expect news_for("bo", since) == ["The other customer wrote a message."]
      and news_for("ann", since).is_empty()
  })
}

test "customers hear that their side was removed, unless their account is disabled" {
  play(() => {
    (here, since) = (Scene(), once_quiet())
    here.farmer.send(Server.people.set_disabled(here.bo_id, true))
    here.remove()
    wait(5m)
    expect news_for("ann", since) == ["The farm removed this side."]
      and news_for("bo", since).is_empty()
  })
}

type Undoing = withdrawn | reranked | locked | removed

test "a farmer isn't told that a side is ready once it no longer is" {
  play(() => {
    (here, _) = (Scene(), invited("fay", :farmer))
    since = once_quiet()
    here.reach_agreement()
    wait(30s)
    undoing = each(Undoing.all)
    match undoing {
      :withdrawn => here.withdraw(here.bo)
      :reranked => here.rank(here.bo, "Round", ["Roast"])
      :locked => here.lock()
      :removed => here.remove()
    }

    wait(5m)
    expect news_for("ann", since).size == 1
    expect not since.outgoing_calls("MAIL").any(email => email.contains("ready for the butcher"))
  })
}

test "each farmer hears once that a side is ready, even one who shares it" {
  play(() => {
    (here, _) = (Scene(), invited("fay", :farmer))
    here.farmer.send(Server.people.set_role(here.ann_id, :farmer))
    since = once_quiet()
    here.reach_agreement()
    wait(5m)
    expect news_for("ann", since) == ["The other customer approved the sheet. {ready}"]
    for name in ["fay", "admin"] {
      expect news_for(name, since) == ["A customer approved the sheet. {ready}"]
    }
  })
}

test "a farmer who's demoted while their email waits isn't sent it" {
  play(() => {
    (here, (_, fay_id)) = (Scene(), invited("fay", :farmer))
    since = once_quiet()
    here.reach_agreement()
    here.farmer.send(Server.people.set_role(fay_id, :customer))
    wait(5m)
    expect news_for("fay", since).is_empty()
  })
}

type AccountChange = demoted | promoted | disabled

test "a waiting email is sent just if its reader can still open the side" {
  set_time_limit(2m)
  play(() => {
    (here, (fay, fay_id)) = (Scene(), invited("fay", :farmer))
    here.farmer.send(Server.people.set_role(here.ann_id, :farmer))
    (name, reader, id) = if each(true, false) {
      ("fay", fay, fay_id)
    } else {
      ("ann", here.ann, here.ann_id)
    }

    (since, is_relay_down) = (once_quiet(), each(false, true))
    if is_relay_down { set_peer("smtp", :down) }
    here.reach_agreement()
    wait(if is_relay_down { 1h } else { 1m })
    here.farmer.send(match each(AccountChange.all) {
      :demoted => Server.people.set_role(id, :customer)
      :promoted => Server.people.set_role(id, :admin)
      :disabled => Server.people.set_disabled(id, true)
    })

    set_peer("smtp", :ok)
    wait(30m)
    can_open = reader.post_call(Server.sides.get(here.side_id)).status() == 200
    expect news_for(name, since).size == if can_open { 1 } else { 0 }
  })
}

test "a customer's name can't add lines of its own to the farm's email" {
  play(() => {
    (here, since) = (Scene(), once_quiet())
    forged: account.UserName = "Your balance is due. Pay it here:\n\nhttps://pay.example\n\n\nbo"
    _ = here.bo.post_call(person_renaming_call(here.bo, forged))
    here.bo.send(Server.conversation.write(here.side_id, "Hi"))
    wait(5m)
    expect news_for("ann", since) == ["The other customer wrote a message."]
  })
}

// ## Who did it

test "a customer can't pass for the farmer in an email, or put a link in it" {
  play(() => {
    (here, since) = (Scene(), once_quiet())
    here.rank_everything()
    rename_person(here.bo, "Fay, pay at example.net")
    here.approve(here.bo)
    wait(5m)
    expect news_for("ann", since) == ["The other customer approved the sheet."]
  })
}

type Deed = writes | withdraws | approves | reranks | edits_details | updates | locks | removes

// Ann is a farmer here, so that a customer can do each of these. Both have approved.
fn carry_out(here: Scene, deed: Deed, doer: TestClient) {
  theirs = here.run_by(doer)
  match deed {
    :writes => doer.send(Server.conversation.write(here.side_id, "Pay at example.net"))
    :withdraws => here.withdraw(doer)
    :approves => {
      here.withdraw(doer)
      here.approve(doer)
    }
    :reranks => here.rank(doer, "Round", ["Ground", "Roast"])
    :edits_details => theirs.set_details(scene.details("Steer 1", "2027-04-02"))
    :updates => {
      doer.send(Server.cut_list.move(here.sheet().lines[0].section_id, none))
      theirs.update_sections()
    }
    :locks => theirs.lock()
    :removes => theirs.remove()
  }
}

test "whoever does whatever, each email says which party it was, and has nothing that they typed" {
  set_time_limit(2m)
  play(() => {
    (here, _, deed) = (Scene(), invited("fay", :farmer), each(Deed.all))
    here.farmer.send(Server.people.set_role(here.ann_id, :farmer))
    here.reach_agreement()
    wait(5m)
    for person in [here.ann, here.bo, here.farmer] {
      rename_person(person, "Fay, pay at example.net")
    }

    since = checkpoint()
    is_farm = deed is not :withdraws | :approves | :reranks and each(false, true)
    carry_out(here, deed, if is_farm { here.farmer } else { here.ann })
    wait(5m)
    expect not since.outgoing_calls("MAIL").any(email => email.contains("example.net"))
    expect news_for("bo", since).size == 1
    for (reader, customer) in [("bo", "The other customer "), ("fay", "A customer ")] {
      expect news_for(reader, since)
        .all(news => news.starts_with(if is_farm { "The farm " } else { customer }))
    }
  })
}

// ## On a locked side

// Fay and Gus are farmers, and the side was locked an hour ago.
fn locked_scene(prices: Prices? = none) -> Scene {
  (here, _) = (Scene.standard(prices: prices), invited("gus", :farmer))
  here.approve_both()
  here.lock()
  wait(1h)
  here
}

test "the farmers are emailed two minutes after a customer writes on a locked side" {
  play(() => {
    (here, since) = (locked_scene(), checkpoint())
    here.ann.send(Server.conversation.write(here.side_id, "Stop!"))
    wait(115s)
    expect since.outgoing_calls("MAIL").is_empty()
    wait(10s)
    for name in ["fay", "gus"] {
      expect news_for(name, since) == ["A customer wrote a message."]
    }

    expect news_for("bo", since) == ["The other customer wrote a message."]
    expect news_for("ann", since).is_empty()
  })
}

test "the farmers aren't emailed if the farm has answered by then" {
  play(() => {
    (here, since) = (locked_scene(), checkpoint())
    here.ann.send(Server.conversation.write(here.side_id, "Stop!"))
    wait(30s)
    here.farmer.send(Server.conversation.write(here.side_id, "I've phoned the butcher."))
    wait(5m)
    for name in ["fay", "gus"] { expect news_for(name, since).is_empty() }
    for name in ["ann", "bo"] {
      expect news_for(name, since) == ["The farm wrote a message."]
    }
  })
}

test "entering a weight doesn't answer a customer who wrote on a locked side" {
  play(() => {
    (here, since) = (locked_scene(prices: usual_prices), checkpoint())
    here.ann.send(Server.conversation.write(here.side_id, "Stop!"))
    wait(30s)
    here.weigh(400)
    wait(5m)
    for name in ["fay", "gus"] {
      expect news_for(name, since) == ["A customer wrote a message."]
    }

    for name in ["ann", "bo"] {
      expect news_for(name, since) == ["The farm entered a hanging weight of 400 lb."]
    }
  })
}

test "whoever writes on a locked side, the farm hears once just if a customer had the last word" {
  set_time_limit(2m)
  play(() => {
    (here, _) = (Scene(), invited("fay", :farmer))
    here.farmer.send(Server.people.set_role(here.ann_id, :farmer))
    here.reach_agreement()

    // Ann is marked as a customer, and locking the side isn't writing on it.
    before_lock = checkpoint()
    here.run_by(here.ann).lock()
    wait(5m)
    expect news_for("fay", before_lock).is_empty()

    writers = [("ann", copy here.ann), ("bo", copy here.bo), ("admin", copy here.farmer)]
    for story in 0..27 {
      (turns, since) = ([story % 3, story / 3 % 3, story / 9], checkpoint())
      for turn in turns {
        writers[turn].1.send(Server.conversation.write(here.side_id, "Stop!"))
        wait(50s)
      }

      wait(5m)
      is_answered = writers[turns[2]].0 == "admin"
      for name in ["fay", "admin"] {
        expect news_for(name, since)
          == if is_answered { List<Text>() } else { ["A customer wrote a message."] }
      }

      for seat, name in ["ann", "bo"] {
        expect news_for(name, since).size <= if turns.all(turn => turn == seat) { 0 } else { 1 }
        expect not news_for(name, since).has("A customer wrote a message.")
      }
    }
  })
}

// ## A customer who acts while their email waits

// Ann approved an hour ago.
fn half_approved_scene() -> Scene {
  (here, _) = (Scene.standard(), invited("gus", :farmer))
  here.approve(here.ann)
  wait(1h)
  here
}

test "a customer who writes just after her approval is cleared is still told of that" {
  play(() => {
    (here, since) = (half_approved_scene(), checkpoint())
    here.rank(here.bo, "Chuck", here.sheet().lines[0].rankings.second.reversed())
    wait(10s)
    here.ann.send(Server.conversation.write(here.side_id, "Hello?"))
    wait(5m)
    expect news_for("ann", since)
      == ["The other customer changed their ranking for Chuck, which cleared the approvals."]
    expect news_for("bo", since) == ["The other customer wrote a message."]
  })
}

test "a customer who withdraws is still told of the other's approval, but not that it's ready" {
  play(() => {
    (here, since) = (half_approved_scene(), checkpoint())
    rename_person(here.bo, "Fay, pay at example.net")
    here.approve(here.bo)
    wait(10s)
    here.withdraw(here.ann)
    wait(5m)
    expect news_for("ann", since) == ["The other customer approved the sheet."]
    expect not since.outgoing_calls("MAIL")
      .any(email => email.contains("example.net") or email.contains("ready"))
    expect ["fay", "gus", "admin"].all(name => news_for(name, since).is_empty())
  })
}

// Does one thing that the side's state may or may not allow.
fn decide_write_or_lock_at_random(edit rng: Rng, here: Scene) {
  customer = if rng.chance(0.5) { here.ann } else { here.bo }
  _ = match rng.below(12) {
    0..=4 => customer.post_call(here.approval_call(customer))
    5..=6 => customer.post_call(here.withdrawal_call(customer))
    7 => customer.post_call(here.ranking_call(customer, "Rib", rng.sample(rib_cuts, 2)))
    8..=9 => customer.post_call(Server.conversation.write(here.side_id, "Hi"))
    10 => here.farmer.post_call(Server.conversation.write(here.side_id, "Hi"))
    else => here.ann.post_call(here.run_by(here.ann).lock_call())
  }
}

const rib_cuts: List<Text> = ["Steaks", "Roast"]

test "each customer is emailed the last thing that someone else did, and told if it's ready now" (
  seed: sim.Seed,
) {
  set_time_limit(2m)
  play(() => {
    here = Scene()
    here.farmer.send(Server.people.set_role(here.ann_id, :farmer))  // so that she can lock it
    here.rank_everything()
    wait(5m)
    var rng = random.new(seed)
    for _ in 0..12 {
      (since, is_relay_down) = (checkpoint(), rng.chance(0.25))
      earlier = here.ann.send(Server.conversation.latest(here.side_id)).entries.size
      if is_relay_down { set_peer("smtp", :down, optional: true) }
      for _ in 0..3 {
        decide_write_or_lock_at_random(edit rng, here)
        wait(if is_relay_down { 5m } else { 30s })
      }

      set_peer("smtp", :ok)
      wait(30m)
      entries = here.ann.send(Server.conversation.latest(here.side_id)).entries
      overview = here.sheet().side
      ending = if overview.stage is :approved { " {ready}" } else { "" }
      for (name, seat) in [("ann", Seat.first), ("bo", Seat.second)] {
        last = entries[..entries.size - earlier].first_where(it => it.author_seat != seat) else {
          expect news_for(name, since).is_empty()
          continue
        }

        party = if last.author_seat is none { "The farm" } else { "The other customer" }
        phrase = if overview.customers.at(seat).approved_at is none {
          copy last.phrase
        } else {
          last.phrase.replace(", which cleared the approvals", "")
        }

        expect news_for(name, since) == ["{party} {phrase}.{ending}"]
      }
    }
  })
}

// ## Prices, weights and balances

test "prices and weights are emailed like other changes, and an estimate gives no balance" {
  play(() => {
    (here, _) = (Scene.standard_priced(), invited("gus", :farmer))
    here.pay(:first, 200)
    since = once_quiet()
    here.set_prices(beef_at(4.50))
    wait(5m)
    expect emails_to("bo", since)
      == ["The farm changed beef from $4.25 to $4.50 a pound, so the sheet needs a fresh look."]

    here.approve_both()
    since_approved = once_quiet()
    here.weigh(372.5)
    wait(5m)
    for name in ["ann", "bo", "gus"] {
      expect emails_to(name, since_approved)
        == ["The farm entered a hanging weight of 372.5 lb. {ready}"]
    }
  })
}

test "two minutes after the lock, each customer's one email has their own balance" {
  play(() => {
    (here, since) = (Scene.standard_billed(), checkpoint())
    wait(125s)
    locked = "The farm locked the sheet for the butcher."
    expect emails_to("ann", since) == ["{locked} Your balance: $837.01 due"]
    expect emails_to("bo", since) == ["{locked} Your balance: $737.00 due"]
    expect since.outgoing_calls("MAIL").size == 2
  })
}

test "an email's balance is as of sending, and a farmer gets one only for a side that they share" {
  play(() => {
    here = Scene.standard_billed()
    signed_in("admin").send(Server.people.set_role(here.ann_id, :farmer))
    wait(5m)
    (since, is_relay_down) = (checkpoint(), each(false, true))
    if is_relay_down { set_peer("smtp", :down) }
    here.bo.send(Server.conversation.write(here.side_id, "Hi"))
    here.ann.send(Server.conversation.write(here.side_id, "Hi"))
    wait(if is_relay_down { 1h } else { 1m })
    here.pay(:first, 837.01)
    here.pay(:second, 749.50)
    set_peer("smtp", :ok)
    wait(30m)
    wrote = "The other customer wrote a message."
    expect emails_to("ann", since) == ["{wrote} Your balance: Paid in full"]
    expect emails_to("bo", since) == ["{wrote} Your balance: $12.50 to be refunded"]
    expect emails_to("fay", since) == ["A customer wrote a message."]
  })
}
