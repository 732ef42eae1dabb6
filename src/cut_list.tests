import test_tabs { css }
import server/scenarios
import ../share/cuts { Cut, Name }
import ./helpers/accounts { joined, signed_in }
import ./helpers/sections { section_with }
import ./main { play }

with scenarios

test "a new farm's cut list is empty, and only for farmers" with test_tabs {
  play(() => {
    expect signed_in("admin").open_tab("/cut-list").is_visible("Your cut list is empty")
    expect joined("ann").send(Server.cut_list.sections()) fails e and e.kind is :forbidden
  })
}

test "a farmer adds, edits and removes a section" with test_tabs {
  play(() => {
    tab = signed_in("admin").open_tab("/cut-list")
    tab.click("Add a section")
    tab.type("Section", "Rib")
    tab.type("Pounds per side", "21")
    tab.type("Name of cut 1", "Ribeyes")
    tab.click("Add a cut")
    tab.type("Name of cut 2", "Prime rib")
    tab.click("Save")
    expect tab.texts(css(".offered .badge")) == ["Ribeyes", "Prime rib"]
    expect tab.is_visible("About 21 lb")

    tab.click("Edit Rib")
    tab.click("Remove cut 1")
    tab.click("Save")
    expect tab.texts(css(".offered .badge")) == ["Prime rib"]

    tab.click("Remove Rib")
    tab.click("Remove")
    expect tab.is_visible("Your cut list is empty")
  })
}

test "two sections can't share a name, and nor can two cuts of a section" {
  play(() => {
    farmer = signed_in("admin")
    _ = farmer.send(Server.cut_list.add(section_with("Rib", ["Steaks"])))
    expect farmer.send(Server.cut_list.add(section_with(" RIB", ["Ground"]))) fails e
      and e.message == "You already have a section with that name."
    expect farmer.send(Server.cut_list.add(section_with("Loin", ["Ground", "ground"]))) fails e
      and e.message.contains("“ground” is listed twice")

    loin = section_with("Loin", ["Ground"])
    loin_id = farmer.send(Server.cut_list.add(loin))
    renaming = Server.cut_list.update(loin_id, Edit.of(loin, Section { ..loin, name: "rib" }))
    expect farmer.send(renaming) fails e
      and e.message == "You already have a section with that name."
  })
}

test "a second space doesn't make a new cut" {
  play(() => {
    twice = section_with("Round", ["Ground beef", "Ground  beef"])
    expect signed_in("admin").send(Server.cut_list.add(twice)) fails e
      and e.message.contains("is listed twice")
  })
}

test "a name that's one word isn't the same as one that's two" {
  play(() => {
    both = section_with("Rib", ["Rib eye", "Ribeye"])
    expect signed_in("admin").send(Server.cut_list.add(both)) succeeds
  })
}

// Ways to write two words that a reader can't tell apart, or only by their capitals.
fn spellings(first: Str, second: Str) -> List<Name> {
  gaps: [Str] = [" ", "  ", "\t", "\n", "\u{a0}", " \u{200b} "]
  unseen_marks: [Str] = ["", "\u{ad}", "\u{200b}", "\u{200e}", "\u{feff}"]
  gaps.flat_map(
    gap => unseen_marks.map(mark => Name("{first}{gap}{second[..1]}{mark}{second[1..]}"))
  ) + [Name(" {first.upper_ascii()} {second} ")]
}

test "a name is taken just if it reads like another, for sections and for cuts" {
  play(() => {
    farmer = signed_in("admin")
    _ = farmer.send(Server.cut_list.add(section_with("Short loin", ["Steaks"])))
    for name in spellings("Short", "loin") {
      expect farmer.send(Server.cut_list.add(section_with(name, ["Steaks"]))) fails e
        and e.message == "You already have a section with that name."
      expect farmer.send(Server.cut_list.add(section_with("Rib", ["Short loin", name]))) fails e
        and e.message.contains("is listed twice")
    }

    for name in spellings("Short", "ribs") + spellings("Shor", "tloin") {
      section = section_with(name, ["Short loin", name])
      id = farmer.send(Server.cut_list.add(section))
      farmer.send(Server.cut_list.remove(Seen.of(ListedSection { id, section })))
    }
  })
}

test "a section isn't edited or removed from a screen that's out of date" {
  play(() => {
    farmer = signed_in("admin")
    _ = farmer.send(Server.cut_list.add(section_with("Rib", ["Steaks"])))
    seen = copy farmer.send(Server.cut_list.sections())[0]
    change = Server.cut_list.update(seen.id, Edit.of(seen.section, section_with("Rib", ["Roast"])))
    _ = farmer.send(change)
    late = Server.cut_list.update(seen.id, Edit.of(seen.section, section_with("Rib", ["Ground"])))
    expect farmer.send(late) fails e and e.code == "changed_elsewhere"
    expect farmer.send(Server.cut_list.remove(Seen.of(seen))) fails e
      and e.code == "changed_elsewhere"
  })
}

test "the standard list is loaded once, and can be put in another order" with test_tabs {
  play(() => {
    farmer = signed_in("admin")
    tab = farmer.open_tab("/cut-list")
    tab.click("Use the standard list")
    expect tab.has_text(css("main"), "About 210 lb of beef from each side.")
    expect farmer.send(Server.cut_list.load_standard()) fails e and e.kind is :invalid

    tab.click("Move Chuck")
    tab.press("down")
    tab.press("enter")
    tab.reload()
    expect tab.texts(css("li h2"))[..3] == ["Rib", "Chuck", "Short loin"]
    expect tab.count(css("li h2")) == 9
  })
}

test "a new section goes last, until the list is full" {
  play(() => {
    farmer = signed_in("admin")
    for number in 1..=30 {
      _ = farmer.send(Server.cut_list.add(section_with("{number}", ["Ground"])))
    }

    expect farmer.send(Server.cut_list.sections()).last()?.section.name == "30"
    expect farmer.send(Server.cut_list.add(section_with("31", ["Ground"]))) fails e
      and e.message == "A cut list can have up to 30 sections."
  })
}

test "a section that's dragged to the top doesn't go last if the top one has just been removed" {
  play(() => {
    farmer = signed_in("admin")
    farmer.send(Server.cut_list.load_standard())
    listed = farmer.send(Server.cut_list.sections())
    farmer.send(Server.cut_list.remove(Seen.of(listed[0])))
    _ = farmer.post_call(Server.cut_list.move(listed[1].id, listed[0].id))
    expect farmer.send(Server.cut_list.sections())[0].section.name == "Rib"
  })
}

test "a move puts a section just where it was dropped, or else is refused and changes nothing" {
  play(() => {
    farmer = signed_in("admin")
    ids = ["A", "B", "C"].map(name => farmer.send(Server.cut_list.add(section_with(name, ["X"]))))
    id = each(ids + [Text("gone")])
    next_id = (ids + [Text("gone")]).get(each(0..=4)).map(it => copy it)
    status = farmer.post_call(Server.cut_list.move(id, next_id)).status()
    now = farmer.send(Server.cut_list.sections()).map(listed => listed.id)

    is_there = if next_id is some(next) { next != id and ids.has(next) } else { true }
    if ids.has(id) and is_there {
      expect status == 200 and now.find(id) is some(at) and now.get(at + 1) == next_id
      expect now.filter(other => other != id) == ids.filter(other => other != id)
    } else {
      expect status == 404 and now == ids
    }
  })
}
