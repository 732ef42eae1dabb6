import test_tabs { open_tab }
import server/scenarios { TestClient, anonymous, checkpoint, stored_rows }
import ./account { joined, mailed_code, signed_in }
import ./main { play }
import ./people
import ./reset
import ./roles { Role }

// Returns someone whom the admin has invited, and their account's id.
pub fn invited(name: Str, role: Role = :customer) -> (TestClient, Text) {
  (admin, since) = (signed_in("admin"), checkpoint())
  admin.send(Server.people.invite(name, "{name}@example.com", role))
  anonymous().send(Server.reset.set_password(mailed_code(name, since), "a-password"))
  (signed_in(name), id_of(admin, name))
}

pub fn id_of(staff: TestClient, name: Str) -> Text {
  everyone = staff.send(Server.people.list())
  copy (everyone.first_where(it => it.email == "{name}@example.com") else panic("not listed")).id
}

test "an admin invites someone as a farmer, demotes them, and disables them"
    with scenarios, test_tabs {
  play(() => {
    (office, since) = (signed_in("admin").open_tab("/account"), checkpoint())
    office.click("People")
    office.type("Their name", "ann")
    office.type("Their email", "ann@example.com")
    office.type("Their role", "farmer")
    office.click("Invite")
    anonymous().send(Server.reset.set_password(mailed_code("ann", since), "a-password"))

    ann = signed_in("ann")
    expect ann.send(Server.people.list()).size == 2
    office.click("Make ann@example.com customer")
    expect ann.send(Server.people.list()) fails e and e.kind is :forbidden
    office.click("Disable ann@example.com")
    expect ann.send(Server.people.list()) fails e and e.kind is :signed_out
  })
}

test "farmers can't give a role, or change their equals or an admin" with scenarios {
  play(() => {
    ((ann, _), _) = (invited("ann", :farmer), invited("bo", :farmer))
    inviting = Server.people.invite("cy", "cy@example.com", :farmer)
    expect ann.send(inviting) fails e and e.kind is :forbidden
    for person in ann.send(Server.people.list()) {
      expect ann.send(Server.people.set_disabled(person.id, true)) fails e and e.kind is :forbidden
    }
  })
}

test "an admin can disable another, even the first, but not themselves" with scenarios {
  play(() => {
    ((ann, ann_id), first) = (invited("ann", :admin), signed_in("admin"))
    ann.send(Server.people.set_disabled(id_of(ann, "admin"), true))
    expect first.send(Server.people.list()) fails e and e.kind is :signed_out
    expect ann.send(Server.people.set_disabled(ann_id, true)) fails e and e.kind is :forbidden
  })
}

// ## Invitations

// Invites someone who doesn't accept. Returns their id, and the code in their link.
pub fn pending(name: Str, role: Role = :customer) -> (Text, Text) {
  (admin, since) = (signed_in("admin"), checkpoint())
  admin.send(Server.people.invite(name, "{name}@example.com", role))
  (id_of(admin, name), mailed_code(name, since))
}

test "deleting an invitation ends its link, forgets its name and frees its address"
    with scenarios, test_tabs {
  play(() => {
    ((farmer, _), (_, code), (_, other_code)) =
      (invited("fay", :farmer), pending("cyrus"), pending("di"))
    expect stored_rows("names").any(row => row.value.contains("cyrus"))
    farmer.open_tab("/people").click("Delete cyrus@example.com")

    expect farmer.send(Server.people.list()).map(it => it.name).sorted() == ["Admin", "di", "fay"]
    expect not stored_rows("names").any(row => row.value.contains("cyrus"))
    expect anonymous().send(Server.reset.set_password(code, "a-password")) fails e
      and e.kind is :invalid
    anonymous().send(Server.reset.set_password(other_code, "a-password"))
    expect joined("cyrus").send(Server.account.my_name()) == "cyrus"
  })
}

test "an invitation isn't deleted once it's accepted, or by someone who doesn't outrank it"
    with scenarios {
  play(() => {
    ((farmer, _), (ann, ann_id)) = (invited("fay", :farmer), invited("ann"))
    ((cy_id, _), (di_id, _)) = (pending("cy"), pending("di", :farmer))
    everyone = farmer.send(Server.people.list())
    expect farmer.send(Server.people.withdraw(ann_id)) fails e and e.code == "in_use"
    expect ann.send(Server.people.withdraw(cy_id)) fails e and e.kind is :forbidden
    expect farmer.send(Server.people.withdraw(di_id)) fails e and e.kind is :forbidden

    // Nor can inviting them again lower their role, or rename someone who has accepted.
    expect farmer.send(Server.people.invite("X", "di@example.com", :customer)) fails e
      and e.kind is :forbidden
    expect farmer.send(Server.people.invite("X", "ann@example.com", :customer)) fails e
      and e.code == "taken"
    expect farmer.send(Server.people.list()) == everyone
  })
}
