// What the server saves, and the rules that it follows. Rows are held in memory, and each change is
// synced to a log on disk before the reply is sent.
import server/members
import server/saved_state
import server/store
import ../share/cuts { Section }
import ./roles { Role }

// A form shows the message that follows each `where`.
pub type UserName = Text
  where not it.is_blank() and it.char_count() <= 100, "Enter a name of up to 100 characters."

// A section of the farm's cut list. Those with lower positions come first.
pub data CutListEntry { position: Int, section: Section }

pub type State {
  // By user id. Show these to others, and not email addresses.
  pub names: store.Table<Text, UserName> = store.Table(),
  pub cut_list: store.Table<Text, CutListEntry> = store.Table(),  // by section id
}

pub State is store.Tables

pub const database = saved_state.Database<State>.new()

// Users sign in with an email address that they've shown is theirs. Their session is in a cookie.
pub const store_options: saved_state.Options = saved_state.Options {
  members: members.Options {
    token_transport: :cookie,
    names: :confirmed_emails,
    // So that an admin who leaves can be removed by another. Any admin can then demote or disable
    // the rest, so say that in your README.
    top_role: Role.admin.rank(),
  },
}

pub State is saved_state.Stored {
  keeps_members = true
  keeps_jobs = true
  staff_role = Role.farmer.rank()  // The lowest rank for an export that takes `Staff`.

  // This runs after every change, whichever mutation, job or sign-up made it. If a rule is broken,
  // nothing is saved. Each `proved require` has `stet prove` show that no change can break it.
  fn rules(before: State, after: State, edit tx: saved_state.Tx) {
    State { names, cut_list } = after
    is_farmer = tx.role >= Role.farmer.rank()

    only_own_name = names.all_changes(before.names, (member_id, _, _) => member_id == tx.user_id)
    tx.guard_rule("only a farmer can set someone else's name", only_own_name or is_farmer)

    is_same_list = cut_list.all_changes(before.cut_list, (_, _, _) => false)
    kept_cut_list = tx.keeps_rule("only a farmer changes the cut list", is_same_list or is_farmer)
    proved require kept_cut_list
  }
}
