// What the server saves, and the rules that it follows. Rows are held in memory, and each change is
// synced to a log on disk before the reply is sent.
import unicode
import server/members
import server/private_rows { Private }
import server/saved_state
import server/store
import ../share/cuts { Section, is_same_name }
import ./event { Event }
import ./ledger { Ledger }
import ./roles { Role }
import ./side { Side }
import ./side_rules

// A form shows the message that follows each `where`.
pub type UserName = Text
  where not it.is_blank() and it.char_count() <= 100, "Enter a name of up to 100 characters."

// Whether a name can be seen, and can't break up or turn round the sentence that it's put in. This
// isn't in UserName's `where`, since an earlier release may have saved one that fails it.
pub fn is_plain_name(name: Str) -> Bool {
  var is_seen = false
  for c in name.chars {
    category = unicode.category(c)
    if category is :control | :line_separator | :paragraph_separator { return false }

    // These set a direction.
    if c is '\u{202a}'..='\u{202e}' | '\u{2066}'..='\u{2069}' { return false }
    if category != :space_separator and not unicode.is_default_ignorable(c) { is_seen = true }
  }

  is_seen
}

// A section of the farm's cut list. Those with lower positions come first.
pub data CutListEntry { position: Int, section: Section }

// `ready` has the id of each side that's waiting to be locked.
pub data SideIndexes { customer: store.Index<Text>, ready: store.Index<Text> }

pub SideIndexes is store.Indexes<Text, Private<Side>> {
  fn add_keys(edit self, id: Text, stored: Private<Side>) {
    customer_ids = stored.read_for_index(@customer).customer_ids
    @customer.add(customer_ids.first)
    @customer.add(customer_ids.second)
    if stored.read_for_index(@ready).is_ready() { @ready.add(id) }
  }
}

// By the side's id, and then the author's.
pub data EventIndexes { author: store.Index<(Text, Text)> }

pub EventIndexes is store.Indexes<(Text, Text), Private<Event>> {
  fn add_keys(edit self, key: (Text, Text), stored: Private<Event>) {
    @author.add((key.0, stored.read_for_index(@author).author_id))
  }
}

pub type State {
  // By user id. Show these to others, and not email addresses.
  pub names: store.Table<Text, UserName> = store.Table(),
  pub cut_list: store.Table<Text, CutListEntry> = store.Table(),  // by section id

  // By id, which is also the row's owner. access.stet says who may look inside.
  pub sides: store.Table<Text, Private<Side>, store.InMemory, SideIndexes> = store.Table(),

  // By the side's id, which is the row's owner, and then their own.
  pub events: store.Table<(Text, Text), Private<Event>, store.InMemory, EventIndexes> =
    store.Table(),

  // By the side's id, and then the customer's, which is the row's owner.
  pub ledgers: store.Table<(Text, Text), Private<Ledger>> = store.Table(),
}

pub State is store.Tables

pub const database = saved_state.Database<State>.new()

// Users sign in with an email address that they've shown is theirs. Their session is in a cookie.
pub const store_options: saved_state.Options = saved_state.Options {
  members: members.Options {
    token_transport: :cookie,
    names: :confirmed_emails,
    // Any admin can demote or disable the rest, so that one who leaves can be removed by another.
    top_role: Role.admin.rank(),
  },
}

pub State is saved_state.Stored {
  keeps_members = true
  keeps_jobs = true
  staff_role = Role.farmer.rank()  // The lowest rank for an export that takes `Staff`.

  // This runs after every change, whichever mutation, job or sign-up made it. If a rule is broken,
  // nothing is saved. Each `proved require` has `stet prove` show that no change can break it.
  fn rules(before: State, after: State, edit tx: saved_state.Tx) {
    State { names, cut_list, sides, events: _, ledgers } = after
    is_farmer = tx.role >= Role.farmer.rank()

    only_own_name = names.all_changes(before.names, (member_id, _, _) => member_id == tx.user_id)
    tx.guard_rule("only a farmer can set someone else's name", only_own_name or is_farmer)
    are_plain = names.all_new_values(before.names, name => name, name => is_plain_name(name))
    tx.guard_rule("a person's name is one line of plain text", are_plain)

    is_same_list = cut_list.all_changes(before.cut_list, (_, _, _) => false)
    kept_cut_list = tx.keeps_rule("only a farmer changes the cut list", is_same_list or is_farmer)
    proved require kept_cut_list

    // An earlier release may have saved names that look alike, and those can be mended one by one.
    are_distinct = cut_list.all_new_values(
      before.cut_list,
      entry => entry.section,
      section => has_distinct_names(after, section),
    )
    tx.guard_rule("each name on the cut list means one thing", are_distinct)

    is_customers_change = sides.all_changes(before.sides, (_, old_row, new_row) => {
      old_row is some(was)
        and new_row is some(now)
        and side_rules.keeps_farmers_parts(inside(was), inside(now))
    })

    kept_farmers_parts = tx.keeps_rule(
      "only a farmer opens, edits, prices, weighs, locks or removes a side",
      is_customers_change or is_farmer,
    )
    proved require kept_farmers_parts

    are_same_payments = ledgers.all_changes(before.ledgers, (_, _, _) => false)
    kept_payments = tx.keeps_rule("only a farmer records a payment", are_same_payments or is_farmer)
    proved require kept_payments

    // The claims about a sheet are each about every section, so an empty one would meet them all.
    have_sections =
      sides.all_new_values(before.sides, row => inside(row).lines.size, count => count > 0)
    kept_sections = tx.keeps_rule("a side has at least one section", have_sections)
    proved require kept_sections

    ranking_rules(before, after, edit tx)
    approval_rules(before, after, edit tx)
    pricing_rules(before, after, edit tx)
    locking_rules(before, after, edit tx)
    weight_rules(before, after, edit tx)
    payment_rules(before, after, edit tx)
    conversation_rules(before, after, edit tx)
  }

  // A sheet is worked out afresh from its rankings, so a new way of matching could change one
  // that's been approved, or even locked. A release that would do that doesn't start.
  fn invariants(before: State, after: State, edit checks: saved_state.Checks) {
    are_current = after.sides.all_changes(before.sides, (_, _, new_row) => {
      row = new_row else return true
      side_rules.approvals_are_current(inside(row))
    })

    checks.guard_rule("an approved sheet has the orders that were approved", are_current)

    have_prices = after.sides.all_changes(before.sides, (_, _, new_row) => {
      row = new_row else return true
      side_rules.prices_are_approved(inside(row))
    })

    checks.guard_rule("an approved sheet has the prices that were approved", have_prices)
  }
}

fn has_distinct_names(db: State, section: Section) -> Bool {
  db.cut_list.all().values().count(entry => is_same_name(entry.section.name, section.name)) == 1
    and section.cuts.all(cut => section.cuts.count(it => is_same_name(it.name, cut.name)) == 1)
}

fn ranking_rules(before: State, after: State, edit tx: saved_state.Tx) {
  start_blank = after.sides.all_changes(before.sides, (_, old_row, new_row) => {
    (none, some(opened)) = (old_row, new_row) else return true
    side_rules.starts_blank(inside(opened))
  })

  kept_blank = tx.keeps_rule("a new side has no rankings or approvals", start_blank)
  proved require kept_blank

  same_customers = all_edits(before, after, (was, now) => now.customer_ids == was.customer_ids)
  kept_customers = tx.keeps_rule("a side keeps its two customers", same_customers)
  proved require kept_customers

  own_rankings =
    all_edits(before, after, (was, now) => side_rules.rankings_are_own(was, now, tx.user_id))
  kept_rankings = tx.keeps_rule("nobody ranks for someone else", own_rankings)
  proved require kept_rankings
}

fn approval_rules(before: State, after: State, edit tx: saved_state.Tx) {
  are_cleared = all_edits(before, after, side_rules.change_clears_approvals)
  kept_cleared = tx.keeps_rule("any change to a sheet clears both approvals", are_cleared)
  proved require kept_cleared

  are_own =
    all_edits(before, after, (was, now) => side_rules.approvals_are_own(was, now, tx.user_id))
  kept_own = tx.keeps_rule("nobody approves for someone else", are_own)
  proved require kept_own

  others_stand =
    all_edits(before, after, (was, now) => side_rules.others_approvals_stand(was, now, tx.user_id))
  kept_standing = tx.keeps_rule("nobody withdraws someone else's approval", others_stand)
  proved require kept_standing

  are_complete = all_edits(before, after, side_rules.approved_only_if_complete)
  kept_complete = tx.keeps_rule("only a complete sheet is approved", are_complete)
  proved require kept_complete

  // A new side has no approvals, and `invariants` tests the sides that are already saved.
  stay_current = all_edits(before, after, (was, now) => {
    side_rules.approvals_are_current(now) or not side_rules.approvals_are_current(was)
  })

  kept_current = tx.keeps_rule("an approval records the orders that it's for", stay_current)
  proved require kept_current

  are_counted = all_edits(before, after, side_rules.decisions_are_counted)
  kept_counted = tx.keeps_rule("each approval and withdrawal is counted", are_counted)
  proved require kept_counted
}

fn locking_rules(before: State, after: State, edit tx: saved_state.Tx) {
  // Once it's locked, the next rule keeps its approvals as they are.
  are_approved = all_edits(before, after, (was, now) => {
    was.locked_at is not none or now.locked_at is none or now.is_approved()
  })

  kept_approved = tx.keeps_rule("only a sheet that both approve is locked", are_approved)
  proved require kept_approved

  stay_locked = after.sides.all_changes(before.sides, (_, old_row, new_row) => {
    was = old_row else return true
    inside(was).locked_at is none
      or (new_row is some(now) and side_rules.changes_only_weight(inside(was), inside(now)))
  })

  kept_locked = tx.keeps_rule("a locked side stays as it is, but for its weight", stay_locked)
  proved require kept_locked
}

fn pricing_rules(before: State, after: State, edit tx: saved_state.Tx) {
  stay_priced = all_edits(before, after, (was, now) => was.prices is none or now.prices is not none)
  kept_priced = tx.keeps_rule("a side's prices are never removed", stay_priced)
  proved require kept_priced

  are_counted = all_edits(before, after, side_rules.price_change_is_counted)
  kept_counted = tx.keeps_rule("each change of prices is counted", are_counted)
  proved require kept_counted

  // A new side has no approvals, and `invariants` tests the sides that are already saved.
  stay_approved = all_edits(before, after, (was, now) => {
    side_rules.prices_are_approved(now) or not side_rules.prices_are_approved(was)
  })

  kept_approved = tx.keeps_rule("an approval records the prices that it's for", stay_approved)
  proved require kept_approved

  are_fair = all_edits(before, after, side_rules.is_billed_as_approved)
  kept_fair = tx.keeps_rule("nobody is billed at prices that they didn't approve", are_fair)
  proved require kept_fair
}

fn weight_rules(before: State, after: State, edit tx: saved_state.Tx) {
  are_priced = after.sides.all_changes(before.sides, (_, old_row, new_row) => {
    now = new_row else return true
    inside(now).prices is not none
      or inside(now).weight is none
      or (old_row is some(was) and inside(was).weight == inside(now).weight)
  })

  kept_priced = tx.keeps_rule("only a priced side is weighed", are_priced)
  proved require kept_priced

  are_counted = all_edits(before, after, side_rules.weight_change_is_counted)
  kept_counted = tx.keeps_rule("each change of weight is counted", are_counted)
  proved require kept_counted
}

fn payment_rules(before: State, after: State, edit tx: saved_state.Tx) {
  are_fixed = after.ledgers.all_changes(before.ledgers, (key, old_row, new_row) => {
    was = old_row else return true
    now = new_row else return not after.sides.has(key.0)
    inside(now).follows_from(inside(was))
  })

  kept_fixed = tx.keeps_rule("a payment is never edited, and lasts as long as its side", are_fixed)
  proved require kept_fixed

  are_signed = after.ledgers.all_changes(before.ledgers, (key, _, new_row) => {
    now = new_row else return true
    inside(now).is_signed_after(before.saved_ledger(key).payments.size, tx.user_id, tx.now)
  })

  kept_signed = tx.keeps_rule("a payment says who recorded it, and when", are_signed)
  proved require kept_signed

  are_covered = after.ledgers.all_changes(before.ledgers, (key, _, new_row) => {
    now = new_row else return true
    inside(now).held() >= 0 or before.saved_ledger(key).held() < 0
  })

  kept_covered = tx.keeps_rule("nobody is refunded more than they've paid", are_covered)
  proved require kept_covered

  belong = after.ledgers.all_changes(before.ledgers, (key, _, new_row) => {
    if new_row is none { return true }
    row = after.sides.get(key.0) else return false
    inside(row).prices is not none and inside(row).seat_of(key.1) is not none
  })

  kept_belonging = tx.keeps_rule("only a priced side's customers have payments", belong)
  proved require kept_belonging

  are_settled = all_removals(before, after, key => before.saved_ledger(key).held() <= 0)
  kept_settled = tx.keeps_rule("a side isn't removed while the farm holds its money", are_settled)
  proved require kept_settled

  none_are_left = all_removals(before, after, key => not after.ledgers.has(key))
  kept_erased = tx.keeps_rule("a removed side's payments go with it", none_are_left)
  proved require kept_erased
}

fn conversation_rules(before: State, after: State, edit tx: saved_state.Tx) {
  are_fixed = after.events.all_changes(before.events, (key, old_row, _) => {
    old_row is none or not after.sides.has(key.0)
  })

  kept_fixed =
    tx.keeps_rule("a conversation is never edited, and lasts as long as its side", are_fixed)
  proved require kept_fixed

  are_own = after.events.all_changes(before.events, (key, _, new_row) => {
    row = new_row else return true
    row.read(private_rows.read_as(key.0))?.author_id == tx.user_id
  })

  kept_own = tx.keeps_rule("nobody writes in someone else's name", are_own)
  proved require kept_own

  are_few = after.events.all_changes(before.events, (key, _, new_row) => {
    new_row is none
      or after.events.count_by(it => it.author, (key.0, tx.user_id)) <= event.max_entries_each
  })

  kept_few = tx.keeps_rule("nobody goes over their share of a conversation", are_few)
  proved require kept_few

  none_are_left = after.sides.all_changes(before.sides, (id, _, new_row) => {
    new_row is not none or after.events.count_under(id) == 0
  })

  kept_erased = tx.keeps_rule("a removed side's conversation goes with it", none_are_left)
  proved require kept_erased
}

// Whether `holds` is true of each side that a change edits, as it was and as it is now.
fn all_edits(before: State, after: State, holds: fn(Side, Side) -> Bool) -> Bool {
  after.sides.all_changes(before.sides, (_, old_row, new_row) => {
    (some(was), some(now)) = (old_row, new_row) else return true
    holds(inside(was), inside(now))
  })
}

// Whether `holds` is true of both customers' keys in `ledgers`, for each side that a change
// removes.
fn all_removals(before: State, after: State, holds: fn((Text, Text)) -> Bool) -> Bool {
  after.sides.all_changes(before.sides, (id, old_row, new_row) => {
    (some(was), none) = (old_row, new_row) else return true
    holds((id, inside(was).customer_ids.first)) and holds((id, inside(was).customer_ids.second))
  })
}

fn State.saved_ledger(self, key: (Text, Text)) -> Ledger {
  row = @ledgers.get(key) else return Ledger {}
  inside(row)
}

// The side that's saved under this id, for claims.
pub spec fn State.side(self, id: Str) -> Side? { inside(try @sides.row(id)) }

// A customer's payments for a side, for claims.
pub spec fn State.ledger(self, side_id: Str, customer_id: Str) -> Ledger {
  row = @ledgers.row((side_id, customer_id)) else return Ledger {}
  inside(row)
}

// Each entry is as it was, or else is new, and is this author's and within their share. This is for
// claims, and says what the first three of `conversation_rules` need.
pub spec fn only_adds_own_entries(before: State, after: State, author_id: Str) -> Bool {
  every key: (Text, Text) {
    identical(after.events.row(key), before.events.row(key))
      or (before.events.row(key) is none
        and after.events.row(key) is some(row)
        and row.read(private_rows.read_as(key.0))?.author_id == author_id
        and after.events.count_by(it => it.author, (key.0, author_id)) <= event.max_entries_each)
  }
}

// The claim in main.stet lets only the rules and the invariants call this.
fn inside<T>(stored: Private<T>) -> read T {
  stored.read(private_rows.read_as(stored.owner)) else never
}
