// An email about a side, as it's saved until it's sent.
import json { Json }

// What someone did. If there's a wording for `once_approved`, that's used for a reader whose
// approval stands when the email is sent.
pub data News { sentence: Text, once_approved: Text? = none }

// One with no `news` is only about the sections that have no common choice.
pub data WaitingEmail { member_id: Text, side_id: Text, title: Text, news: News? }

// ## Emails that an earlier release left waiting

pub WaitingEmail is Json {
  is_saved = true
  version = 3

  fn upgrade(take earlier: WaitingEmailV2) -> WaitingEmail {
    WaitingEmail {
      member_id: earlier.member_id,
      side_id: earlier.side_id,
      title: earlier.title,
      news: earlier.news.map(sentence => news_from_version_2(sentence)),
    }
  }
}

// Version 2 saved only one wording. These are its words, whatever a ranking's are now.
fn news_from_version_2(sentence: Str) -> News {
  deed = sentence.strip_suffix(", which cleared the approvals.") else return News { sentence }
  News { sentence, once_approved: "{deed}." }
}

data WaitingEmailV2 { member_id: Text, side_id: Text, title: Text, news: Text? }

pub WaitingEmailV2 is Json {
  version = 2

  fn upgrade(take earlier: WaitingEmailV1) -> WaitingEmailV2 {
    _ = earlier.news  // It began with a name, which a customer may have typed.
    WaitingEmailV2 {
      member_id: earlier.member_id,
      side_id: earlier.side_id,
      title: earlier.title,
      news: "There's news about this side.",
    }
  }
}

data WaitingEmailV1 { member_id: Text, side_id: Text, title: Text, news: Text }

pub WaitingEmailV1 is Json
