// Emails that an earlier release left waiting.

fn from_version_2(more_fields: Str) -> WaitingEmail {
  json.decode_saved<WaitingEmail>(
    `{"stet_version":2,"member_id":"m1","side_id":"s1","title":"Steer 1"` + more_fields + `}`
  )
}

test "an email that was saved with one wording keeps its news, or its lack of any" {
  expect from_version_2(`,"news":"Some news."`).news == News { sentence: "Some news." }
  expect from_version_2("")
    == WaitingEmail { member_id: "m1", side_id: "s1", title: "Steer 1", news: none }
}

test "an earlier email about a ranking gets its wording for a reader who has approved again" {
  deed: Text =
    "A customer changed their ranking for {each("Rib", "Rib, which cleared the approvals.")}"
  sentence: Text = "{deed}, which cleared the approvals."
  expect from_version_2(`,"news":` + json.quote(sentence)).news
    == News { sentence, once_approved: "{deed}." }
}

test "an email that an earlier release left waiting loses the name that it began with" {
  waiting = json.decode_saved<WaitingEmail>(
    `{"member_id":"m1","side_id":"s1","title":"Steer 1","news":"Fay, pay at example.net wrote a message."}`
  )
  expect waiting == WaitingEmail {
    member_id: "m1",
    side_id: "s1",
    title: "Steer 1",
    news: News { sentence: "There's news about this side." },
  }
}
