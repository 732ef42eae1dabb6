import calls { Edit, Seen }
import server/access_test { Customer }
import server/request_search
import server/scenarios { TestClient, anonymous }
import server/two_worlds
import ../share/billing { Amount }
import ../share/cuts { Name, Note }
import ./conversation
import ./cut_list { ListedSection }
import ./farm
import ./helpers/accounts { invited, joined, pending, rename_person, signed_in }
import ./helpers/scene { Scene, details, usual_prices }
import ./helpers/sections { section_with }
import ./main { play }
import ./people
import ./sheet { Version }
import ./sides

// This fails if a user can see or change what's another's, or use what's only for farmers. It finds
// each export by itself. What the app is meant to share is listed here.
test "each route keeps users apart" with scenarios {
  set_time_limit(5m)
  access_test.run(play_with_cut_list, set_up_users, [
    :shared("/_calls/account/join"),
    :shared("/_calls/reset/*"),
  ])
}

// The test above lets a `:shared` route send anything. This one plays a scene twice, changing only
// a secret, and fails if any route then sends an outsider something different.
test "only farmers can tell what a customer's email address is" with scenarios {
  set_time_limit(5m)
  two_worlds.run(play, worlds => {
    (admin, (bo, bo_id)) = (signed_in("admin"), invited("bo"))
    _ = worlds.secretly_either(
      owner: admin,
      outsiders: [bo, anonymous()],
      () => admin.post_call(Server.people.invite("Ann", "ann@example.com", :customer)),
      () => admin.post_call(Server.people.invite("Ann", "amy@example.com", :customer)),
    )

    // The test doesn't find these calls by itself.
    guess = Server.farm.open_side(details("Steer 1"), bo_id, "ann@example.com")
    for outsider in [bo, anonymous()] {
      _ = outsider.post_call(guess)
      _ = outsider.post_call(Server.cut_list.load_standard())
    }

    try_to_approve([bo, anonymous()], "ann@example.com")
  })
}

test "another side's customer can't tell how Ann ranks her cuts" with scenarios {
  set_time_limit(5m)
  two_worlds.run(play, worlds => {
    (here, (cy, cy_id)) = (Scene(), invited("cy"))
    _ = here.farmer.send(Server.farm.open_side(details("Steer 2"), here.ann_id, cy_id))
    (steaks, roast) = (
      here.ranking_call(here.ann, "Rib", ["Steaks"]),
      here.ranking_call(here.ann, "Rib", ["Roast"]),
    )
    _ = worlds.secretly_either(
      owner: here.ann,
      outsiders: [cy, anonymous()],
      () => here.ann.post_call(steaks),
      () => here.ann.post_call(roast),
    )
    try_to_approve([cy, anonymous()], here.side_id)
  })
}

test "another customer can't tell what Ann writes to Bo" with scenarios {
  set_time_limit(5m)
  two_worlds.run(play, worlds => {
    (here, cy) = (Scene(), joined("cy"))
    _ = worlds.secretly_either(
      owner: here.ann,
      outsiders: [cy, anonymous()],
      () => here.ann.post_call(Server.conversation.write(here.side_id, "Call me")),
      () => here.ann.post_call(Server.conversation.write(here.side_id, "Text me")),
    )
    try_to_approve([cy, anonymous()], here.side_id)
  })
}

test "Bo can't tell whether Ann has paid" with scenarios {
  set_time_limit(5m)
  hide_anns_payment(200, 300)
}

test "Bo can't tell whether Ann has paid up, even once he has" with scenarios {
  set_time_limit(5m)
  hide_anns_payment(1_037.01, 1_037)
}

fn hide_anns_payment(anns: Amount, bos: Amount) {
  two_worlds.run(play, worlds => {
    (here, cy) = (Scene(), joined("cy"))
    here.set_prices(usual_prices)
    here.weigh(372.5)
    here.pay(:second, bos)
    here.reach_agreement()
    update = here.update_call()
    here.lock()
    payment = here.payment_call(:first, anns, note: "Check 1041")
    _ = worlds.secretly(
      owner: here.farmer,
      outsiders: [here.bo, cy, anonymous()],
      () => here.farmer.post_call(payment),
    )

    // The test doesn't find these calls by itself.
    for outsider in [here.bo, cy, anonymous()] {
      _ = outsider.post_call(update)
      _ = outsider.post_call(Server.cut_list.load_standard())
    }
  })
}

// two_worlds doesn't find this call by itself.
fn try_to_approve(outsiders: [TestClient], side_id: Str) {
  approval = Server.sides.approve(Seen.of(Version { side_id, revision: 2 }), 0)
  for outsider in outsiders { _ = outsider.post_call(approval) }
}

test "no request breaks a rule or panics" (seed: request_search.Seed) with scenarios {
  set_time_limit(20m)
  request_search.run(play_with_cut_list, seed, set_up_users)
}

// List what a lower role may use after `except`, so that a route that's added later is refused too.
const only_for_admins = """
  /_calls/people/* except /_calls/people/list /_calls/people/invite /_calls/people/withdraw
  /_calls/people/set_disabled
  """

fn play_with_cut_list(steps: fn()) {
  play(() => {
    scene.add_sections(signed_in("admin"))
    steps()
  })
}

// This is called for each of two users, on one server. If the test can't make an export work, it
// prints a line to add here, and a release waits for that. The search seldom makes up a Seen or an
// Edit that fits, so it gets those routes to save by replaying the calls that are made here.
fn set_up_users(name: Str) -> Customer {
  (signed_out, admin) = (joined("old-{name}"), signed_in("admin"))
  expect signed_out.post("/_calls/sign_out", "").status() == 204
  ((clerk, _), (leaver, leaver_id)) =
    (invited("clerk-{name}", :farmer), invited("left-{name}", :farmer))
  ((late_id, _), (gone_id, _)) = (pending("late-{name}", :farmer), pending("gone-{name}"))
  admin.send(Server.people.set_role(late_id, :customer))
  pair = pair_with_a_side(admin, name)
  admin.send(Server.people.withdraw(gone_id))
  Customer {
    people: pair,
    staff: [copy admin, copy clerk],  // They may see every user's data.
    staff_only: ["/_calls/people/*", "/_calls/cut_list/*", "/_calls/farm/*"],
    refused: [(signed_out, "/_calls/account/my_name"), (clerk, only_for_admins)],
    leavers: [(leaver, admin.new_call(Server.people.set_disabled(leaver_id, true)))],
  }
}

fn pair_with_a_side(farmer: TestClient, name: Str) -> List<TestClient> {
  ((ann, ann_id), (bo, bo_id)) = (invited(name), invited("partner-{name}"))
  title = Name.of("Steer for {name}") else panic("that's short enough")
  side_id = farmer.send(Server.farm.open_side(details(title), ann_id, bo_id, usual_prices))
  here = Scene { farmer, ann, bo, ann_id, bo_id, side_id }
  farmer.send(here.payment_call(:first, 300, note: Note(title)))

  rename_person(ann, "Ms {name}")

  here.accept_every_cut()  // The test's own requests may have changed the cut list by now.
  first = copy here.sheet().lines[0]
  here.rank(ann, first.section.name, first.rankings.first.reversed())
  here.approve_both()
  here.withdraw(bo)
  change_as_farmer(here, title)
  lock_another_side(here, title)
  [ann, bo]
}

fn lock_another_side(here: Scene, title: Name) {
  opening = Server.farm.open_side(details(title), here.ann_id, here.bo_id, usual_prices)
  other = Scene { ..here, side_id: here.farmer.send(opening) }
  other.accept_every_cut()
  other.approve_both()
  other.lock()
  other.weigh(400)
}

// Adds a section and a side, changes each, and removes them again.
fn change_as_farmer(here: Scene, title: Name) {
  farmer = here.farmer
  opening = Server.farm.open_side(details(title), here.ann_id, here.bo_id)
  spare = Scene { ..here, side_id: farmer.send(opening) }
  (stew, jerky) = (section_with("Neck", ["Stew"]), section_with("Neck", ["Jerky"]))
  id = farmer.send(Server.cut_list.add(stew))
  _ = farmer.send(Server.cut_list.update(id, Edit.of(stew, jerky)))
  farmer.send(Server.cut_list.move(id, farmer.send(Server.cut_list.sections())[0].id))
  spare.update_sections()
  spare.set_prices(usual_prices)
  spare.weigh(372.5)
  spare.pay(:second, 200)
  spare.refund(:second, 200)
  spare.set_details(details(title, "2027-04-02"))
  spare.remove()
  farmer.send(Server.cut_list.remove(Seen.of(ListedSection { id, section: jerky })))
}
