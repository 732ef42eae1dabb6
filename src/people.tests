import test_tabs { open_tab }
import server/scenarios { TestClient, anonymous, checkpoint, stored_rows }
import ./helpers/accounts { id_of, invited, joined, mailed_code, pending, signed_in }
import ./main { play }
import ./people
import ./reset

test "an admin invites someone as a farmer, demotes them, and disables them"
    with scenarios, test_tabs {
  play(() => {
    (office, since) = (signed_in("admin").open_tab("/account"), checkpoint())
    office.click("People")
    office.type("Their name", "ann")
    office.type("Their email", "ann@example.com")
    office.type("Their role", "farmer")
    office.click("Invite")
    anonymous().send(Server.reset.set_password(mailed_code("ann", since), "a-password"))

    ann = signed_in("ann")
    expect ann.send(Server.people.list()).size == 2
    office.click("Make ann@example.com customer")
    expect ann.send(Server.people.list()) fails e and e.kind is :forbidden
    office.click("Disable ann@example.com")
    expect ann.send(Server.people.list()) fails e and e.kind is :signed_out
  })
}

test "farmers can't give a role, or change their equals or an admin" with scenarios {
  play(() => {
    ((ann, _), _) = (invited("ann", :farmer), invited("bo", :farmer))
    inviting = Server.people.invite("cy", "cy@example.com", :farmer)
    expect ann.send(inviting) fails e and e.kind is :forbidden
    for person in ann.send(Server.people.list()) {
      expect ann.send(Server.people.set_disabled(person.id, true)) fails e and e.kind is :forbidden
    }
  })
}

test "an admin can disable another, even the first, but not themselves" with scenarios {
  play(() => {
    ((ann, ann_id), first) = (invited("ann", :admin), signed_in("admin"))
    ann.send(Server.people.set_disabled(id_of(ann, "admin"), true))
    expect first.send(Server.people.list()) fails e and e.kind is :signed_out
    expect ann.send(Server.people.set_disabled(ann_id, true)) fails e and e.kind is :forbidden
  })
}

// ## Invitations

test "deleting an invitation ends its link, forgets its name and frees its address"
    with scenarios, test_tabs {
  play(() => {
    ((farmer, _), (_, code), (_, other_code)) =
      (invited("fay", :farmer), pending("cyrus"), pending("di"))
    expect stored_rows("names").any(row => row.value.contains("cyrus"))
    farmer.open_tab("/people").click("Delete cyrus@example.com")

    expect farmer.send(Server.people.list()).map(it => it.name).sorted() == ["Admin", "di", "fay"]
    expect not stored_rows("names").any(row => row.value.contains("cyrus"))
    expect anonymous().send(Server.reset.set_password(code, "a-password")) fails e
      and e.kind is :invalid
    anonymous().send(Server.reset.set_password(other_code, "a-password"))
    expect joined("cyrus").send(Server.account.my_name()) == "cyrus"
  })
}

test "an invitation isn't deleted once it's accepted, or by someone who doesn't outrank it"
    with scenarios {
  play(() => {
    ((farmer, _), (ann, ann_id)) = (invited("fay", :farmer), invited("ann"))
    ((cy_id, _), (di_id, _)) = (pending("cy"), pending("di", :farmer))
    everyone = farmer.send(Server.people.list())
    expect farmer.send(Server.people.withdraw(ann_id)) fails e and e.code == "in_use"
    expect ann.send(Server.people.withdraw(cy_id)) fails e and e.kind is :forbidden
    expect farmer.send(Server.people.withdraw(di_id)) fails e and e.kind is :forbidden

    // Nor can inviting them again lower their role, or rename someone who has accepted.
    expect farmer.send(Server.people.invite("X", "di@example.com", :customer)) fails e
      and e.kind is :forbidden
    expect farmer.send(Server.people.invite("X", "ann@example.com", :customer)) fails e
      and e.code == "taken"
    expect farmer.send(Server.people.list()) == everyone
  })
}
