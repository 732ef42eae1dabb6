import calls { Edit }
import tasks
import test_tabs { BrowserTab, css, wait }
import server/scenarios { checkpoint, stored_rows }
import ./farm
import ./helpers/accounts { joined, rename_person }
import ./helpers/scene { Scene }
import ./main { play }

with scenarios

test "a message reaches the other customer once, even if its reply is lost" with test_tabs {
  play(() => {
    here = Scene()
    (ann, bo) = (here.ann.open_tab(here.address()), here.bo.open_tab(here.address()))
    ann.click("Messages")
    ann.type("Message", "Your rib for my round?")
    ann.set_network(:lost_reply(1))
    ann.click("Send")
    wait(45s)
    bo.click("Messages (1)")
    expect bo.texts(css(".conversation p")) == [
      "First customer ann",
      "Your rib for my round?",
      "Farm Admin opened this side for ranking.",
    ]
    expect ann.value("Message") == ""
  })
}

test "each decision is recorded once, and a ranking only if it clears an approval" {
  play(() => {
    here = Scene()
    here.reach_agreement()
    here.approve(here.bo)
    for _ in 0..2 { here.withdraw(here.bo) }
    here.rank(here.bo, "Round", ["Roast"])
    here.rank(here.bo, "Round", ["Steaks"])
    entries = here.ann.send(Server.conversation.latest(here.side_id)).entries
    expect entries.reversed().map(it => "{it.author} {it.phrase}") == [
      "Admin opened this side for ranking",
      "ann approved the sheet",
      "bo approved the sheet",
      "bo withdrew their approval",
      "bo changed their ranking for Round, which cleared the approvals",
    ]
  })
}

test "a stranger can't read or join a conversation" {
  play(() => {
    (here, stranger) = (Scene(), joined("mal"))
    expect stranger.send(Server.conversation.latest(here.side_id)) fails e and e.kind is :not_found
    expect stranger.send(Server.conversation.write(here.side_id, "Hi")) fails e
      and e.kind is :not_found
  })
}

test "a long conversation gives its latest 200 entries, and says that there are more" {
  play(() => {
    here = Scene()
    for _ in 0..200 { here.ann.send(Server.conversation.write(here.side_id, "Hi")) }
    talk = here.bo.send(Server.conversation.latest(here.side_id))
    expect talk.has_older and talk.entries.map(it => it.message) == List.filled(200, some("Hi"))
  })
}

// ## An unsent message

fn messages(here: Scene) -> List<Text> {
  here.bo.send(Server.conversation.latest(here.side_id)).entries.filter_map(it => it.message)
}

test "an unsent message is still in its box after a look at the cutting sheet" with test_tabs {
  play(() => {
    here = Scene.standard()
    tab = here.ann.open_tab(here.address())
    tab.click("Messages")
    tab.type("Message", "Trade you the rib?")
    tab.click("Cutting sheet")
    tab.click("Messages")
    expect tab.value("Message") == "Trade you the rib?"
    tab.click("Send")
    expect messages(here) == ["Trade you the rib?"] and tab.value("Message") == ""
  })
}

type Errand = ranks | follows_link | approves | waits_for_bo | waits_for_lock | reloads

fn run_errand(here: Scene, tab: BrowserTab, errand: Errand) {
  tab.click(if errand is :ranks | :follows_link { "Rank your cuts" } else { "Cutting sheet" })
  match errand {
    :ranks => tab.click("Accept Steaks for Chuck")
    :follows_link => tab.click("Review the sheet")
    :approves => tab.click("Approve this sheet")
    :waits_for_bo => here.rank(here.bo, "Round", [])
    :waits_for_lock => {
      here.approve_both()
      here.lock()
    }
    :reloads => {
      tab.click(css("[role=tab]:last-child"))
      tab.reload()
      tab.click("Cutting sheet")
    }
  }

  wait(10s)
}

test "whatever happens on another tab, a message is either in its box or has been posted once"
    with test_tabs {
  set_time_limit(2m)
  play(() => {
    (here, errand, is_sent) = (Scene(), each(Errand.all), each(false, true))
    here.rank_everything()
    tab = here.ann.open_tab("{here.address()}?show=messages")
    tab.type("Message", "Hi")
    if is_sent {
      tab.set_network(:late_reply(2s))
      tab.click("Send")
    }

    run_errand(here, tab, errand)
    expect not tab.is_visible("Send")

    // A page that's reloaded before Send is answered can't know if it was saved, and says so.
    expect tab.has_text(css("body"), "You had typed") == (is_sent and errand is :reloads)
    tab.click(if is_sent { "Messages (1)" } else { "Messages" })
    expect tab.value("Message") == if is_sent { "" } else { "Hi" }
    if not is_sent { tab.click("Send") }
    expect messages(here) == ["Hi"]
  })
}

test "an unsent message doesn't follow its writer to another side" with test_tabs {
  play(() => {
    here = Scene()
    _ = here.farmer.send(Server.farm.open_side(scene.details("Ox"), here.ann_id, here.bo_id))
    tab = here.farmer.open_tab("{here.address()}?show=messages")
    tab.type("Message", "Hi")
    for target in ["Sides", "Ox", "Messages"] { tab.click(target) }
    expect tab.value("Message") == ""
  })
}

// ## Who wrote it

test "a customer who takes the farmer's name doesn't pass for the farmer" with test_tabs {
  play(() => {
    here = Scene()
    rename_person(here.bo, "Admin")
    for author in [here.farmer, here.bo] {
      author.send(Server.conversation.write(here.side_id, "We can't do roasts. Please drop them."))
    }

    rows = here.ann.open_tab("{here.address()}?show=messages").texts(css(".conversation li"))
    expect rows[0].contains("Second customer Admin") and rows[1].contains("Farm Admin")
  })
}

test "each reader can tell the two customers and the farm apart, whatever they call themselves"
    with test_tabs {
  set_time_limit(2m)
  play(() => {
    here = Scene()
    everyone = [copy here.ann, copy here.bo, copy here.farmer]
    (copied, step) = (each(0..3), each(1, 2))
    (victim, mimic) = (everyone[copied], everyone[(copied + step) % 3])
    for author in [victim, mimic] { author.send(Server.conversation.write(here.side_id, "Hi")) }

    // The mimic copies either the name, or all that's shown above the message.
    tabs = everyone.map(reader => reader.open_tab("{here.address()}?show=messages"))
    disguise = tabs[0].texts(css(each(".headline strong", ".headline")))[1]
    rename_person(mimic, account.UserName(disguise))
    for tab in tabs {
      tab.reload()
      headlines = tab.texts(css(".headline"))
      expect headlines[0] != headlines[1]
    }
  })
}

// ## The limit on each person's entries

test "a customer who has written 500 messages is refused another, and the others aren't" {
  set_time_limit(2m)
  play(() => {
    here = Scene()
    longest = Server.conversation.write(here.side_id, Message("🐄".repeat(1_000)))
    for _ in 0..500 { here.bo.send(longest) }
    expect here.bo.send(longest) fails e and e.message.contains("500 entries")
    here.ann.send(longest)
    here.farmer.send(longest)

    other_id = here.farmer.send(Server.farm.open_side(scene.details("Ox"), here.ann_id, here.bo_id))
    here.bo.send(Server.conversation.write(other_id, "Hi"))
  })
}

test "racing messages stop at the limit, and their author's decisions still count" with test_tabs {
  set_time_limit(2m)
  play(() => {
    here = Scene()
    here.reach_agreement()
    hello = Server.conversation.write(here.side_id, "Hi")
    for _ in 0..497 { here.bo.send(hello) }
    statuses = tasks.map_index(4, _ => here.bo.post_call(hello).status())
    expect statuses.sorted() == [200, 200, 400, 400]

    since = checkpoint()
    here.withdraw(here.bo)
    expect here.approvers() == ["ann"]
    here.rank(here.bo, "Round", ["Roast"])
    here.approve(here.bo)
    expect here.approvers() == ["bo"]

    // The other two are the opening, and Ann's approval.
    expect stored_rows("events").size == 502
    wait(5m)
    expect since.outgoing_calls("MAIL ann@example.com")
      .any(it => it.contains("The other customer approved"))
  })
}
