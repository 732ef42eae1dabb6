# Notes

## Open questions about the spec
- **If a section that newly has no common choice is mended within the two quiet minutes, but another section still has none, should the email go?** Today it does, and names that other section, since the side is still stuck. The customer may have been told of it before.

## Rules that always hold
Who may see and do what:
- A visitor can only sign in, join or reset a password.
- A customer sees only the sides that they share. There they rank cuts, approve the sheet and write messages.
- A farmer sees every side. Only a farmer changes the cut list, or opens, edits, locks or removes a side.
- Only a farmer sets prices or a weight, or records a payment or a refund.
- Someone who is only a customer never learns another's payments or balance, on a screen, in an email or in a reply.
- An admin is a farmer who also gives out roles.
- Nobody ranks, approves, withdraws an approval or writes for someone else, not even a farmer.
- The two customers see each other's rankings, though that lets one of them play the ties.
- Only farmers see email addresses.
- People choose their own names.
- No email calls a side ready for the butcher unless it is when the email is sent.
- An email to a customer says that their approval was cleared, or that a section has no common choice, exactly when their screen would as it's sent.
- No email about a side has any text that someone who is only a customer typed.

The cutting sheet:
- A side is shared by two different customers, who stay the same. It has at least one section.
- A section is cut only one way, and never in a way that either customer didn't accept.
- Each section gets the cut that both accept with the best combined rank, which is the lowest sum of its two places.
- Ties favor the two customers in turn, going down the sheet. The farmer chooses who gets the first tie, and turns are counted afresh down the sheet. A section with no tie doesn't use up a turn.
- A section with no common choice is pointed out, and gets no cut. Nobody overrules a customer.
- A ranking has only cuts that its section offers, each once.
- Updating a side's sections does just what the farmer was shown, or nothing. It's refused if the cut list, or the side's rankings or approvals, differ from what the preview was made from.

Approving:
- Any change of ranking clears both approvals. So does any change to the side's sections, and setting or changing its prices.
- Customers approve the cuts and the prices. A change of the side's name, butcher, date or weight never clears or outdates an approval, and nor does a payment or disabling an account.
- An approval of an outdated sheet is refused, even if the rankings or prices have since been changed back.
- A request that arrives late never overturns a customer's newer approval or withdrawal, though a change of ranking, however late, always clears approvals. An approval or a withdrawal is refused if that customer has made one since the screen that they acted on. The other customer's never cause that.
- Nobody approves a sheet until every section has a cut.
- The butcher gets only a sheet that both customers have approved, with the cuts and instructions that they were shown.
- The notice of a cleared approval reports every cut that differs from the one approved, whatever its section is now called.
- A lock is refused if anything on the butcher's sheet has changed since the farmer read it.
- A locked side is never removed, and only its weight and payments change. Its butcher's sheet keeps the names that were saved at the lock.
- The butcher's sheet shows no money.
- A customer can change their mind, or withdraw their approval, until the lock. There's no unlocking.

The bill:
- Nobody is billed at prices that they didn't approve.
- A side's prices are never removed. A side without prices has no weight, payments or bill.
- Beef and cutting are each the weight times their price, to the nearest cent, with half a cent going up. The total is those two and the slaughter fee.
- The two shares add up to the total exactly, and differ by a cent at most. The first customer pays any odd cent.
- There's a bill once the side is both weighed and locked. Until then nothing is due, and a weighed side has only an estimate.
- A balance is always that customer's share, less their payments, plus their refunds.
- What's due and what's to be refunded are never set against each other.
- A payment or a refund is never edited or deleted, except that it goes when its side is removed. It shows when it was recorded, and by whom.
- A refund never exceeds what that customer has paid, less refunds. Overpaying is allowed.
- A side isn't removed while the farm holds either customer's money for it.
- A side is never shown as paid up to someone who still owes money on it, or is owed some. A side with no bill is never paid up, whatever has been paid.
- A paid-up side is still a locked side, in all that can and can't be done with it.
- A change of prices is refused if the prices have changed since the farmer's screen, and a change of weight if the weight has, even if they were changed back. A payment or a refund is refused if that customer's payments have. A retry counts once.

## Other rules
- Anyone can join, and has nothing to see until a farmer gives them a side.
- Anyone can change their own name, and the new one shows everywhere but on a locked side's butcher's sheet. A name is one line, with no control characters.
- A farmer can also be one of a side's customers, and can still price it, weigh it and record their own payments.
- A side keeps the cut list that it was opened with, until a farmer brings it up to date. Rankings then keep only the cuts whose names are unchanged.
- Before an update, the farmer is shown each section and cut that's added, removed or altered, whether the sections' order changes, the ranked cuts that each customer loses, and whose approval is cleared. A renamed cut counts as removed and added.
- The notice of a cleared approval says "Chuck is now called Shoulder." of a renamed section, and gives any change of its cut or instructions under the new name. A section that's removed and typed in again is known by its name. A removed one whose name another has taken is "The earlier Chuck".
- An update is also refused if the side's details or a customer's name have changed since the preview.
- A side's new butcher date can't be in the past.
- An approval or a withdrawal that would change nothing succeeds, however late it is, and doesn't count as a new one.
- Beef and cutting are each $0 to $50 a pound, and the slaughter fee is $0 to $1,000. A side gets all three at once, on opening or until the lock. Money is in whole cents.
- A hanging weight is 50 to 1,000 lb, in tenths. A payment or a refund is $0.01 to $100,000, with an optional note of up to 200 characters, which that customer can read.
- Saving the prices or the weight that a side already has changes nothing, and succeeds however late it is. Once the side is locked, any prices are refused.
- A customer sees the prices beside Approve. If their approval is cleared, the notice gives the prices that they approved and the new ones.
- For a side without prices, the question before the lock adds "This side has no prices. Once it's locked, it can never be billed here." The farmer can still lock it.
- A tab that's still on a release from before prices can't approve a priced side until it's reloaded.
- A priced side has a Bill tab, with the prices, the weight, the charges, and the reader's share and payments. Once there's a bill, it gives their balance as "$12.50 due", "Paid in full" or "$12.50 to be refunded". A farmer sees both customers'.
- A customer's list of sides gives their balance on each that has a bill. Once any side has one, the farmer's list gives what's due and what's to be refunded, for each side and in all.
- A side with a bill shows "Paid up" in place of "With the butcher" while every balance that the reader may see is zero. That's both for a farmer, even one who shares the side, and their own for a customer. Its badge has its own color, and its sentence is "There's nothing left to pay." Nobody sets it, and it's neither listed in Messages nor emailed.
- Both lists of sides have the open ones first, soonest first, then those with the butcher, and then those that are paid up, each with the latest butcher date first. The farmer can filter by any status. The counts at the top are of open sides only.
- A change of prices or weight is listed in Messages with the old and new figures, and emailed like any other. A payment or a refund is neither listed nor emailed.
- While a customer's approval is cleared, each email to them about that side adds "Your approval was cleared, so you'll need to approve again." If the prices differ from those that they approved, it says how, as their screen does. Once they've approved again, news of a ranking doesn't say that it cleared the approvals.
- Once there's a bill, each email to a customer about that side gives their own balance as of sending.
- A cut list has up to 30 sections, each with 1 to 8 cuts. No two sections share a name, and nor do two cuts of one section. Capitals, spacing and unseen characters don't make a name different.
- Messages can't be edited or deleted, and can still be written once a side is locked. They go when their side is removed. The latest 200 entries are shown.
- An unsent message stays in its box while its writer looks at the side's other tabs, unless they reload the page there.
- Each entry in a conversation is marked as the first customer's, the second's or the farm's. A farmer who shares the side is marked as its customer.
- Each person can add 500 entries to a side's conversation. After that their messages are refused, and their decisions, prices and weights still count and are emailed, but aren't listed.
- A customer is emailed when someone else opens or removes their side, or adds to its conversation. Farmers are emailed too while both approvals stand and the sheet isn't locked. Changes less than two minutes apart get one email, about the last. A farmer gets none if the side is no longer ready by then, or if they made the last change themselves. Nor does anyone who has lost access to the side by then.
- When a ranking leaves a section newly without a common choice, the other customer is emailed two quiet minutes later, and any news that was waiting for them goes in that email. If there's no other news, and by then no section of the side lacks a common choice, nothing is sent. This isn't listed in Messages, or emailed to the farm.
- Each email to a customer names the side's sections that have no common choice, as in "Chuck has no common choice."
- What a customer does never cancels or delays the news that's waiting for them, which is the last thing that someone else did.
- When a customer writes on a locked side, the farmers are emailed too, after the same two quiet minutes, unless the farm has answered by then. Entering a weight isn't an answer. A farmer who shares the side writes and is emailed as its customer. Nobody gets an email twice, or about their own news.
- An email about a side names nobody. It says "The farm" for whoever Messages marks as the farm. A customer is "The other customer" to the one who shares the side, and "A customer" to anyone else.
- At 390 by 800, a side's stage, its tabs and the sheet's first section show without scrolling. The notice of what changed comes after the sheet there, above Approve, and then the chart, the freezer totals and the approvals.
- A person who shares a side can't have their invitation deleted.
- A butcher date that has passed locks nothing. The side is shown as overdue until it's locked.
