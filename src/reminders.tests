// What an email tells a customer about where their side stands as it's sent.
import random { Rng }
import sim
import tasks
import server/scenarios { Checkpoint, checkpoint, kill, set_peer, start, wait }
import ../share/billing { Prices }
import ../share/seats { Seat }
import ./conversation
import ./helpers/inbox { approve_again, emails_to, inbox_of, once_quiet, ready }
import ./helpers/scene { Scene, beef_at, usual_prices }
import ./main { play }
import ./sheet { Sheet }
import ./sides

with scenarios

const weighed = "The farm entered a hanging weight of 400 lb."

// ## A cleared approval

test "an email about the other's approval says that the reader's was cleared, unless it's back" {
  play(() => {
    (here, since, approves_again) = (Scene.three_sections_agreed(), once_quiet(), each(false, true))
    here.rank(here.bo, "Chuck", ["Ground"])
    wait(10s)
    here.approve(here.bo)
    wait(1m)
    if approves_again { here.approve(here.ann) }
    wait(5m)
    ending = if approves_again { ready } else { approve_again }
    expect emails_to("ann", since) == ["The other customer approved the sheet. {ending}"]
    if not approves_again { expect since.outgoing_calls("MAIL").size == 1 }
  })
}

test "an email about the weight tells of a price rise, but not to a customer who had withdrawn" {
  play(() => {
    (here, has_withdrawn) = (Scene.three_sections_agreed(), each(false, true))
    if has_withdrawn { here.withdraw(here.ann) }
    since = once_quiet()
    here.set_prices(beef_at(6))
    wait(1m)
    here.weigh(400)
    wait(5m)
    whole: Text = "{weighed} {approve_again} The farm changed beef from $4.25 to $6.00 a pound."
    expect emails_to("bo", since) == [whole]
    expect emails_to("ann", since) == [if has_withdrawn { Text(weighed) } else { whole }]
  })
}

test "a price that was put back still cleared the approvals, and isn't given as a change" {
  play(() => {
    (here, since) = (Scene.three_sections_agreed(), once_quiet())
    here.set_prices(beef_at(6))
    here.set_prices(usual_prices)
    wait(1m)
    here.weigh(400)
    wait(5m)
    expect emails_to(each("ann", "bo"), since) == ["{weighed} {approve_again}"]
  })
}

test "a customer who approved a side without prices is emailed the ones that it has now" {
  play(() => {
    here = Scene()
    here.reach_agreement()
    since = once_quiet()
    here.set_prices(usual_prices)
    here.weigh(400)
    wait(5m)
    prices = "$4.25 a pound for beef, $1.15 a pound for cutting and $62.50 for slaughter"
    expect emails_to("ann", since)
      == ["{weighed} {approve_again} There were no prices when you approved. They're now {prices}."]
  })
}

test "a customer who has approved again isn't emailed that a ranking cleared the approvals" {
  play(() => {
    (here, since) = (Scene.three_sections_agreed(), once_quiet())
    here.rank(here.bo, "Chuck", ["Ground"])
    wait(30s)
    here.approve(here.ann)
    wait(5m)
    expect emails_to("ann", since) == ["The other customer changed their ranking for Chuck."]
  })
}

// ## No common choice

const wrote = "The other customer wrote a message."
const chuck_is_stuck = "Chuck has no common choice."

// Nobody has approved. Ann accepts only Roast for Chuck, which Bo hasn't ranked.
fn unranked_chuck() -> Scene {
  here = Scene()
  here.set_prices(usual_prices)
  here.rank_everything()
  here.rank(here.ann, "Chuck", ["Roast"])
  here.rank(here.bo, "Chuck", [])
  here
}

test "only the other customer is emailed when a section comes to have no common choice" {
  play(() => {
    (here, since) = (unranked_chuck(), once_quiet())
    listed = here.history()
    here.rank(here.bo, "Chuck", ["Ground"])
    wait(115s)
    expect since.outgoing_calls("MAIL").is_empty()
    wait(10s)
    expect emails_to("ann", since) == [chuck_is_stuck] and here.history() == listed

    // Neither of these leaves a section newly without one.
    wait(1h)
    here.rank(here.bo, "Rib", ["Roast", "Steaks"])
    here.rank(here.bo, "Chuck", ["Ground", "Steaks"])
    wait(1h)
    expect since.outgoing_calls("MAIL").size == 1

    later = checkpoint()
    here.farmer.send(Server.conversation.write(here.side_id, "Can you agree?"))
    wait(5m)
    for name in ["ann", "bo"] {
      expect emails_to(name, later) == ["The farm wrote a message. {chuck_is_stuck}"]
    }
  })
}

type Ending = still_stuck | bo_gives_way | ann_gives_way

test "a section with no common choice shares an email with other news, or else may need none" {
  play(() => {
    (here, since) = (unranked_chuck(), once_quiet())
    (has_written, ending) = (each(false, true), each(Ending.all))
    if has_written { here.bo.send(Server.conversation.write(here.side_id, "Hi")) }
    wait(1m)
    here.rank(here.bo, "Chuck", ["Ground"])
    wait(30s)
    match ending {
      :still_stuck => {}
      :bo_gives_way => here.rank(here.bo, "Chuck", ["Ground", "Roast"])
      :ann_gives_way => here.rank(here.ann, "Chuck", ["Roast", "Ground"])
    }

    // The two quiet minutes count from the ranking, and outlast a restart.
    kill()
    start([])
    wait(80s)
    expect since.outgoing_calls("MAIL").is_empty()
    wait(5m)
    expected: List<Text> = match (has_written, ending) {
      (true, :still_stuck) => ["{wrote} {chuck_is_stuck}"]
      (true, _) => [wrote]
      (false, :still_stuck) => [chuck_is_stuck]
      (false, _) => []
    }

    expect emails_to("ann", since) == expected
    expect since.outgoing_calls("MAIL").size == expected.size
  })
}

test "if a new dispute is mended in time, its email still goes, and names an older one" {
  play(() => {
    here = Scene().run_by_fay()
    here.set_prices(usual_prices)
    here.rank_everything()
    here.rank(here.bo, "Chuck", ["Steaks"])
    wait(1h)
    since = checkpoint()
    here.rank(here.ann, "Round", ["Roast"])
    wait(30s)
    here.rank(here.ann, "Round", ["Roast", "Ground"])
    wait(1h)
    expect emails_to("bo", since) == [chuck_is_stuck] and since.outgoing_calls("MAIL").size == 1
  })
}

test "an email about a removed side says nothing of a cleared approval or a dispute" {
  play(() => {
    (here, since) = (Scene.three_sections_agreed().run_by_fay(), once_quiet())
    here.rank(here.bo, "Chuck", ["Steaks"])
    wait(30s)
    here.remove()
    wait(1h)
    for name in ["ann", "bo"] {
      expect emails_to(name, since) == ["The farm removed this side."]
    }

    expect since.outgoing_calls("MAIL").size == 2
  })
}

test "one email tells of a cleared approval, and of each section with no common choice" {
  play(() => {
    (here, since) = (Scene.three_sections_agreed(), once_quiet())
    here.rank(here.bo, "Chuck", ["Steaks"])
    here.rank(here.ann, "Round", ["Roast"])
    wait(5m)
    reranked = "The other customer changed their ranking for Chuck, which cleared the approvals."
    reminded = "{approve_again} {chuck_is_stuck} Round has no common choice."
    expect emails_to("ann", since) == ["{reranked} {reminded}"]
    expect emails_to("bo", since) == [reminded]
  })
}

// Each seed runs the tasks in another order.
test "when a message races two rankings that clash, each customer gets one email with both" (
  _seed: sim.Seed,
) {
  play(() => {
    (here, since) = (Scene(), once_quiet())
    racers = [
      (copy here.ann, here.ranking_call(here.ann, "Chuck", ["Roast"])),
      (copy here.bo, here.ranking_call(here.bo, "Chuck", ["Ground"])),
      (copy here.farmer, Server.conversation.write(here.side_id, "Hi")),
    ]
    expect tasks.map_index(3, i => racers[i].0.post_call(racers[i].1).status()) == [200, 200, 200]
    wait(5m)
    for name in ["ann", "bo"] {
      expect emails_to(name, since) == ["The farm wrote a message. {chuck_is_stuck}"]
    }
  })
}

// ## Whatever happens

// Does one thing that the side's state may or may not allow. If a customer does it, that's the one
// in the seat that's returned.
fn rank_decide_or_price_at_random(edit rng: Rng, here: Scene) -> Seat {
  seat = Seat.all[rng.below(2)]
  customer = if seat is :first { here.ann } else { here.bo }
  _ = match rng.below(12) {
    0..=3 => customer.post_call(here.approval_call(customer))
    4 => customer.post_call(here.withdrawal_call(customer))
    5..=7 => {
      cuts: List<Text> = ["Steaks", "Roast"]
      section = if rng.chance(0.5) { "Chuck" } else { "Rib" }
      ranking = rng.sample(cuts, [0, 1, 1, 1, 2, 2][rng.below(6)])
      customer.post_call(here.ranking_call(customer, section, ranking))
    }
    8 => customer.post_call(Server.conversation.write(here.side_id, "Hi"))
    9 => here.farmer.post_call(here.weighing_call(if rng.chance(0.5) { 400 } else { 372.5 }))
    else => here.farmer.post_call(
      here.pricing_call(if rng.chance(0.5) { beef_at(6) } else { usual_prices })
    )
  }

  seat
}

// What an email has to add to its news, given what its reader's screen says.
fn expected_reminders(screen: Sheet, seat: Seat) -> List<Text> {
  var sentences = List<Text>()
  if screen.since_my_approval is not none {
    sentences.push(approve_again)
    match (screen.last_approved_prices.at(seat), screen.prices) {
      (none, some(now)) =>
        sentences.push("There were no prices when you approved. They're now {now.in_words()}.")
      (some(was), some(now)) if was != now =>
        sentences.push("The farm changed {billing.price_changes(was, now)}.")
      else => {}
    }
  }

  sentences + screen.side.disputed_sections.map(name => "{name} has no common choice.")
}

// Checks a customer's emails against their screen, and returns them.
fn checked_emails(here: Scene, seat: Seat, since: Checkpoint) -> List<Text> {
  (name, reader) = if seat is :first { ("ann", here.ann) } else { ("bo", here.bo) }
  screen = reader.send(Server.sides.get(here.side_id))
  has_approved = screen.side.customers.at(seat).approved_at is not none
  for email in inbox_of(name, since) {
    said = email.paragraphs
    has_news = ["The farm ", "The other customer "].any(party => said[0].starts_with(party))
    expect said[if has_news { 1 } else { 0 }..] == expected_reminders(screen, seat)
    expect not (has_approved and said.any(paragraph => paragraph.contains("cleared")))
  }

  emails_to(name, since)
}

test "whatever its news, an email says what its reader's screen says as it's sent" (
  seed: sim.Seed,
) {
  set_time_limit(2m)
  play(() => {
    here = Scene()
    here.reach_agreement()
    wait(5m)
    var rng = random.new(seed)
    for _ in 0..10 {
      (since, is_relay_down) = (checkpoint(), rng.chance(0.2))
      if is_relay_down { set_peer("smtp", :down, optional: true) }
      for _ in 0..4 {
        _ = rank_decide_or_price_at_random(edit rng, here)
        wait(if is_relay_down { 5m } else { 25s })
      }

      set_peer("smtp", :ok)
      wait(30m)
      for seat in Seat.all { _ = checked_emails(here, seat, since) }
    }
  })
}

test "a customer gets one email just if someone else has made news, or left the side stuck" (
  seed: sim.Seed,
) {
  set_time_limit(2m)
  play(() => {
    here = Scene()
    here.rank_everything()
    wait(5m)
    var rng = random.new(seed)
    for _ in 0..10 {
      (since, earlier) = (checkpoint(), here.history().size)
      var stuck = here.sheet().side.disputed_sections, stuck_by = List<Seat>()
      for _ in 0..4 {
        doer = rank_decide_or_price_at_random(edit rng, here)
        was_stuck = replace(edit stuck, here.sheet().side.disputed_sections)
        if stuck.any(name => not was_stuck.has(name)) { stuck_by.push(doer) }
        wait(25s)
      }

      wait(5m)
      expect emails_to("admin", since).all(email => email.ends_with(ready))
      entries = here.farmer.send(Server.conversation.latest(here.side_id)).entries
      for seat in Seat.all {
        emails = checked_emails(here, seat, since)
        last = entries[..entries.size - earlier].first_where(it => it.author_seat != seat) else {
          is_owed = stuck_by.has(seat.other()) and not stuck.is_empty()
          expect emails.size == if is_owed { 1 } else { 0 }
          continue
        }

        expect emails.size == 1 and emails[0].contains(last.phrase.cut(',').0)
      }
    }
  })
}
