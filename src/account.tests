import test_tabs { BrowserTab, open_tab }
import server/scenarios {
  Checkpoint, Reply, TestClient, anonymous, as_user, becomes_true, checkpoint, last_as_reply,
}
import ./helpers/accounts {
  invited, joined, mailed_code, person_renaming_call, post_join, sign_in_by_form, signed_in,
}
import ./main { play }
import ./people

test "signing in takes the right password, which its owner can change" with scenarios, test_tabs {
  play(() => {
    (_, tab) = (joined("ann"), open_tab("/"))
    sign_in_by_form(tab, "ann", "a-wrong-one")
    expect tab.is_visible("Those details don't match an account.")
    sign_in_by_form(tab, "ann", "a-password")
    tab.visit("/account")
    tab.type("Current password", "a-password")
    tab.type("New password", "another-password")
    tab.click("Change password")
    expect tab.is_visible("Your password has been changed.")
  })
}

test "nobody joins without the code that was mailed to their address" with scenarios {
  play(() => {
    since = checkpoint()
    _ = post_join("ann", none)
    code = if anyone_may_join { mailed_code("ann", since) } else { "" }
    refusal = if anyone_may_join { "That code is wrong" } else { "You need an invitation" }
    expect post_join("bo", code).contains(refusal)
    expect anonymous().send(Server.account.sign_in("bo@example.com", "a-password")) fails _
  })
}

test "the first admin can go by their own name" with scenarios, test_tabs {
  play(() => {
    admin = signed_in("admin")
    tab = admin.open_tab("/account")
    tab.type("Your name", "Fay Holt")
    tab.click("Change name")
    expect admin.send(Server.account.my_name()) == "Fay Holt"
  })
}

test "each way of setting a name takes any script, and refuses what would upset a sentence"
    with scenarios {
  plain: List<UserName> = ["Zoë O'Neil-Díaz, Jr.", "山田\u{3000}太郎", "علی\u{200c}رضا", "Bo 🐄"]
  upsetting: List<UserName> = [
    "a\nb",
    "a\rb",
    "a\u{0}",
    "a\u{85}b",
    "a\u{2028}b",
    "a\u{2029}b",
    "a\u{202e}",
    "a\u{2067}",
    "\u{200e} \u{ad}",
  ]

  play(() => {
    (ann, admin, name) = (joined("ann"), signed_in("admin"), each(plain + upsetting))
    replies = [
      ann.post_call(person_renaming_call(ann, name)),
      admin.post_call(Server.people.invite(name, "bo@example.com", :customer)),
      anonymous().post_call(Server.account.join(name, "cy@example.com", "a-password", none)),
    ]

    for reply in replies {
      expect reply.status() == if plain.has(name) { 200 } else { 400 }
    }
  })
}
