# Notes

## Open questions about the spec
There are none.

## Rules that always hold
Who may see and do what:
- A visitor can only sign in, join or reset a password.
- A customer sees only the sides that they share. There they see the other's rankings, rank cuts, approve the sheet and write messages.
- A farmer sees every side. Only a farmer changes the cut list, or opens, edits, prices, weighs, locks or removes a side, or records a payment or a refund. An admin is a farmer who also gives out roles.
- Nobody ranks, approves, withdraws an approval or writes for someone else, not even a farmer.
- Someone who is only a customer never learns another's payments or balance, on a screen, in an email or in a reply.
- Only farmers see email addresses.

The cutting sheet:
- A side is shared by two different customers, who stay the same. It has at least one section.
- A ranking has only cuts that its section offers, each once.
- A section is cut only one way, and never in a way that either customer didn't accept. One with no common choice is pointed out, and gets no cut.
- Each section gets the cut that both accept with the best combined rank, which is the lowest sum of its two places.
- Ties favor the two customers in turn, counted afresh down the sheet. The farmer chooses who gets the first tie. A section with no tie doesn't use up a turn.
- Updating a side's sections does just what the farmer was shown, or nothing. It's refused if the cut list, the side's rankings, approvals or details, or a customer's name has changed since the preview.

Approving and locking:
- Customers approve the cuts and the prices, and only once every section has a cut. They can change their mind, or withdraw their approval, until the lock.
- Any change to a side's rankings, sections or prices clears both approvals. An approval of the earlier sheet is then refused, even if the change has been undone.
- A change of the side's name, butcher, date or weight never clears or outdates an approval, and nor does a payment or disabling an account.
- A request that arrives late never overturns a customer's newer approval or withdrawal, though a change of ranking, however late, always clears approvals. An approval or a withdrawal is refused if that customer has made one since the screen that they acted on. The other customer's never cause that. One that would change nothing isn't refused for that, and doesn't count as a new one.
- The notice of a cleared approval reports every cut that differs from the one approved, whatever its section is now called.
- The butcher gets only a sheet that both customers have approved, with the cuts and instructions that they were shown, and no money.
- A lock is refused if anything on the butcher's sheet has changed since the farmer read it.
- A locked side is never unlocked or removed, and only its weight, payments and messages change. Its butcher's sheet keeps the names that were saved at the lock.

The bill:
- Nobody is billed at prices that they didn't approve.
- A side's prices are never removed. A side without prices has no weight, payments or bill.
- Beef and cutting are each the weight times their price, to the nearest cent, with half a cent going up. The total is those two and the slaughter fee.
- The two shares add up to the total exactly, and differ by a cent at most. The first customer pays any odd cent.
- There's a bill once the side is both weighed and locked. Until then nothing is due, and a weighed side has only an estimate.
- A balance is always that customer's share, less their payments, plus their refunds. What's due and what's to be refunded are never set against each other.
- A payment or a refund is never edited or deleted, except that it goes when its side is removed. It shows when it was recorded, and by whom.
- A refund never exceeds what that customer has paid, less refunds. Overpaying is allowed.
- A side isn't removed while the farm holds either customer's money for it.
- A side shows "Paid up" in place of "With the butcher" exactly while it has a bill and every balance that the reader may see is zero. That's both for a farmer, even one who shares the side, and their own for a customer. It's still locked, nobody sets the status, and it's neither listed in Messages nor emailed.
- A change of prices is refused if the prices have changed since the farmer's screen, and a change of weight if the weight has, even if they were changed back. A payment or a refund is refused if that customer's payments have. A retry counts once.

Emails about a side:
- An email names nobody, and has no text that someone who is only a customer typed. It says "The farm" for whoever Messages marks as the farm. A customer is "The other customer" to the one who shares the side, and "A customer" to anyone else.
- No email calls a side ready for the butcher unless it is when the email is sent.
- An email to a customer says that their approval was cleared exactly when their screen would as it's sent. It adds "Your approval was cleared, so you'll need to approve again.", and how the prices differ from those that they approved, if they do. Once they've approved again, news of a ranking doesn't say that it cleared the approvals.
- An email to a customer names just the sections that have no common choice as it's sent, as in "Chuck has no common choice."

## Other rules
People:
- Anyone can join, and has nothing to see until a farmer gives them a side.
- People choose their own names, and a new one shows everywhere but on a locked side's butcher's sheet.
- A farmer can also be one of a side's customers, and can still price it, weigh it and record their own payments. In its messages and emails they count as its customer.
- A person who shares a side can't have their invitation deleted.

The cut list and a side's sections:
- A cut list has up to 30 sections. No two share a name, and nor do two cuts of one section. Here two names are the same if they differ only in capitals, in the amount of space around or between their words, or in unseen characters. So "Rib eye" and "rib  EYE" clash, but "Rib eye" and "Ribeye" are both allowed.
- A side keeps the cut list that it was opened with, until a farmer updates it. Rankings then keep only the cuts whose names are exactly as they were. A renamed cut counts as removed and added, even if only its capitals are new.
- Before an update, the farmer is shown each section and cut that's added, removed or altered, whether the sections' order changes, the ranked cuts that each customer loses, and whose approval is cleared.
- The notice of a cleared approval says "Chuck is now called Shoulder." of a renamed section, and gives any change of its cut or instructions under the new name. A section that's removed and typed in again is known by its name. A removed one whose name another has taken is "The earlier Chuck".
- A side's new butcher date can't be in the past. Once its date has passed, a side is shown as overdue until it's locked.

Money:
- Beef and cutting are each $0 to $50 a pound, and the slaughter fee is $0 to $1,000. A side gets all three at once.
- A hanging weight is 50 to 1,000 lb. A payment or a refund is $0.01 to $100,000, with an optional note of up to 200 characters, which that customer can read.
- A customer sees the prices beside Approve. If their approval is cleared, the notice gives the prices that they approved and the new ones. A tab that's still on a release from before prices can't approve a priced side until it's reloaded.
- For a side without prices, the question before the lock adds "This side has no prices. Once it's locked, it can never be billed here."
- A priced side has a Bill tab, with the prices, the weight, the charges, and the reader's share and payments. Once there's a bill, it gives their balance as "$12.50 due", "Paid in full" or "$12.50 to be refunded". A farmer sees both customers'.

Lists and screens:
- Both lists of sides have the open ones first, soonest first, then those with the butcher, and then those that are paid up, each with the latest butcher date first. The farmer can filter by any status. The counts at the top are of open sides only.
- A customer's list gives their balance on each side that has a bill. Once any side has one, the farmer's list gives what's due and what's to be refunded, for each side and in all.
- A paid-up side's badge has its own color, and its sentence is "There's nothing left to pay."
- At 390 by 800, a side's stage, its tabs and the sheet's first section show without scrolling. The notice of what changed comes after the sheet there, above Approve, and then the chart, the freezer totals and the approvals.

Messages:
- Each entry is marked as the first customer's, the second's or the farm's.
- A change of prices or weight is listed with the old and new figures. A payment or a refund is neither listed nor emailed.
- Each person can add 500 entries to a side's conversation. After that their messages are refused, and their decisions, prices and weights still count and are emailed, but aren't listed.
- An unsent message stays in its box while its writer looks at the side's other tabs, unless they reload the page there.

Who is emailed, and when:
- An email waits for two quiet minutes, so changes that are closer together get one, about the last. Nobody gets an email twice, or about their own news, or if they've lost access to the side by then.
- A customer is emailed when someone else opens or removes their side, or adds to its conversation. What they do themselves never cancels or delays that. Once there's a bill, each email gives their own balance as of sending.
- When a ranking leaves a section newly without a common choice, the other customer is emailed, and any news that was waiting for them goes in that email. With no other news, it goes just if some section still has no common choice by then, even if that's an older one. This isn't listed in Messages, or emailed to the farm.
- Farmers are emailed about a change while both approvals stand and the sheet isn't locked. A farmer gets none if the side is no longer ready by then, or if they made the last change themselves.
- Farmers are emailed when a customer writes on a locked side, unless the farm has answered by then. Entering a weight isn't an answer.
