# Notes

## Open questions about the spec
- **Should a customer's late ranking clear their newer approval?** Today it does, since any change of ranking clears both approvals. Only a late approval or withdrawal is refused for that. The alternative is to refuse such a ranking too.
- **Should an email list every change in its two minutes?** Today it's about the last. So if Bo clears Ann's approval and then writes to her, her email only mentions the message.

## Rules that always hold
Who may see and do what:
- A visitor can only sign in, join or reset a password.
- A customer sees only the sides that they share. There they rank cuts, approve the sheet and write messages.
- A farmer sees every side. Only a farmer changes the cut list, or opens, edits, locks or removes a side.
- An admin is a farmer who also gives out roles.
- Nobody ranks, approves, withdraws an approval or writes for someone else, not even a farmer.
- The two customers see each other's rankings, though that lets one of them play the ties.
- Only farmers see email addresses.
- People choose their own names.
- No email calls a side ready for the butcher unless it is when the email is sent.
- No email about a side has any text that someone who is only a customer typed.

The cutting sheet:
- A side is shared by two different customers, who stay the same. It has at least one section.
- A section is cut only one way, and never in a way that either customer didn't accept.
- Each section gets the cut that both accept with the best combined rank, which is the lowest sum of its two places.
- Ties favor the two customers in turn, going down the sheet. The farmer chooses who gets the first tie, and turns are counted afresh down the sheet. A section with no tie doesn't use up a turn.
- A section with no common choice is pointed out, and gets no cut. Nobody overrules a customer.
- A ranking has only cuts that its section offers, each once.
- Updating a side's sections does just what the farmer was shown, or nothing. It's refused if the cut list, or the side's rankings or approvals, differ from what the preview was made from.

Approving:
- Any change of ranking clears both approvals. So does any change to the side's sections.
- Customers approve the cuts alone. A change of the side's name, butcher or date leaves approvals standing, and so does disabling an account.
- An approval of an outdated sheet is refused, even if the rankings have since been changed back.
- A request that arrives late never overturns a customer's newer approval or withdrawal, though a change of ranking always clears approvals. An approval or a withdrawal is refused if that customer has made one since the screen that they acted on. The other customer's never cause that.
- Nobody approves a sheet until every section has a cut.
- The butcher gets only a sheet that both customers have approved, with the cuts and instructions that they were shown.
- A lock is refused if anything on the butcher's sheet has changed since the farmer read it.
- A locked side is never changed or removed, and its sheet keeps the names that it was locked with.
- A customer can change their mind, or withdraw their approval, until the lock. There's no unlocking.

## Other rules
- Anyone can join, and has nothing to see until a farmer gives them a side.
- Anyone can change their own name, and the new one shows everywhere but on a locked sheet. A name is one line, with no control characters.
- A farmer can also be one of a side's customers.
- A side keeps the cut list that it was opened with, until a farmer brings it up to date. Rankings then keep only the cuts whose names are unchanged.
- Before an update, the farmer is shown each section and cut that's added, removed or altered, whether the sections' order changes, the ranked cuts that each customer loses, and whose approval is cleared. A renamed cut counts as removed and added.
- An update is also refused if the side's details or a customer's name have changed since the preview.
- A side's new butcher date can't be in the past.
- An approval or a withdrawal that would change nothing succeeds, however late it is, and doesn't count as a new one.
- A cut list has up to 30 sections, each with 1 to 8 cuts. No two sections share a name, and nor do two cuts of one section. Capitals, spacing and unseen characters don't make a name different.
- Messages can't be edited or deleted, and can still be written once a side is locked. They go when their side is removed. The latest 200 entries are shown.
- An unsent message stays in its box while its writer looks at the side's other tabs, unless they reload the page there.
- Each entry in a conversation is marked as the first customer's, the second's or the farm's. A farmer who shares the side is marked as its customer.
- Each person can add 500 entries to a side's conversation. After that their messages are refused, and their decisions still count and are emailed, but aren't listed.
- A customer is emailed when someone else opens or removes their side, or adds to its conversation. Farmers are emailed too while both approvals stand and the sheet isn't locked. Changes less than two minutes apart get one email, about the last. A farmer gets none if the side is no longer ready by then, or if they made the last change themselves. Nor does anyone who has lost access to the side by then.
- What a customer does never cancels or delays their own waiting email, which is about the last thing that someone else did.
- When a customer writes on a locked side, the farmers are emailed too, after the same two quiet minutes, unless the farm has answered by then. A farmer who shares the side writes and is emailed as its customer. Nobody gets an email twice, or about their own news.
- An email about a side names nobody. It says "The farm" for whoever Messages marks as the farm. A customer is "The other customer" to the one who shares the side, and "A customer" to anyone else.
- At 390 by 800, a side's stage, its tabs and the sheet's first section show without scrolling. The notice of what changed comes after the sheet there, above Approve, and then the chart, the freezer totals and the approvals.
- A person who shares a side can't have their invitation deleted.
- A butcher date that has passed locks nothing. The side is shown as overdue.
