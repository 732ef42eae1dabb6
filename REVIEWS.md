# Reviews

## 2027-01-08, at 9bc5545
I found two small bugs, both in what a screen says. I found no wrong cut, wrong amount, lost data or leak.

### Bugs
**1. After a section is renamed, a customer is told that it has no cut, and isn't told when its cut changes.**
- Input: Ann and Bo approve the side of `Scene.reach_agreement`, where Chuck gets Roast. The farmer renames Chuck to Shoulder, and updates the side's sections, which keeps both rankings. Ann opens the Cutting sheet tab. Bo then ranks only Ground for Shoulder.
- Right answer: at first, that the section was renamed and is still Roast. After Bo's change, that it was Roast and is now Ground. README.md says that each customer "is shown what moved", and this notice is what Ann reads before she approves again.
- What it did: both times it said "Chuck: was Roast, and now has no cut." and "Shoulder: new on this sheet." The table under the notice was right.

**2. A new name doesn't show in the lists or on the bill of a locked side.**
- Input: Ann and Bo's side is weighed and locked, and Ann owes $837.01 (`Scene.billed`). She changes her name from "ann" to "Annette Park". The farmer opens the list of sides, and searches for "Annette".
- Right answer: the side is found, and the lists and the Bill tab have her new name. NOTES.md says that a new name "shows everywhere but on a locked sheet".
- What it did: the search gave "No results". The farmer's list said "ann and bo", the Bill tab "ann's half", and Bo's list "Shared with ann". The same side's Messages said "Annette Park".

### For the owner to decide
I saw each of these. They follow from a rule or a known gap, but could hurt someone.
- **Two customers with one name can't be told apart on the bill.** If Bo calls himself "ann" before the lock, the farmer's Bill tab has two cards headed "ann's half", with no address and no mark for the first or second customer. A check could be recorded on the wrong one. The lock keeps those names for good.
- **A side that was locked before names were saved (dc00fd6) still takes a new name.** With data from that release, Bo renamed himself "bo, but all the steaks go to bo", and the locked sheet for the butcher had that. NOTES.md says that a locked sheet keeps its names. This only matters if the farm has such a side.
- **A side that's locked without prices can never be billed or paid up.** Prices are then refused, and there's no unlocking. The question before the lock doesn't mention it.
- **One customer can push the other's messages out of sight.** After Ann wrote "Keep the bones" and Bo wrote 200 messages, the farmer couldn't see hers. No screen shows older entries.
- **A customer can play the ties.** Ann ranks Roast and then Ground for Chuck. If Bo ranks only Roast, she wins the tie for Rib. If he puts Ground above it, Chuck is still Roast, but uses up her turn, and he wins Rib.
- **A new section isn't in the notice until it has a cut.** Till then the notice says only "The cuts are the same as when you approved." Nobody can approve at that point.

### What I tried
- **The built server:** 25 sides of 30 sections and 8 cuts, with random rankings (171 ties), prices and weights, against a separate model of the sheet and the bill. A stranger's calls, eight calls racing to record one payment, amounts out of range, a kill and restart, and an early release's data. Listing 1,025 such sides took 0.2 s.
- **Chromium:** a sheet of 30 sections printed to PDF in dark mode, and the farmer's list on a phone.
- **Money, in scenes:** amounts such as "1,000", "12,50" and "$50", and browsers in four languages. Lost, late and repeated payments. A half-typed refund across tabs, Back, a reload and a restart. Two farmers changing one weight or one customer's payments. Going in and out of "Paid up", on open screens and under a filter.
- **The rest, in scenes:** two farmers editing one section, cut names with quotes and markup, a lock or a removal while a question is open, the customer picker, far dates, an expired invitation, and the emails after a message on a locked side.

## 2027-01-08, a second look, at d0fe377
I found no new bug. The code hasn't changed since the review above, so its two bugs still stand.

### For the owner to decide
I saw each of these, and the worst come first. None plainly breaks a rule, but each could hurt someone.
- **A price rise can miss the email.** Ann and Bo have approved. The farmer raises beef from $4.25 to $6.00, and enters the weight a minute later. Ann's only email says "The farm entered a hanging weight of 400 lb." It doesn't say that the price rose, or that she has to approve again. Likewise, when Bo wrote a minute after a locked side's weight was raised, her email had her higher balance, but only his message as its news.
- **Nobody is emailed when a section has no common choice.** Ann ranks everything, with only Roast for Chuck. An hour later Bo does, with only Ground. A day on, there's no email and no entry in Messages. Ann finds out only if she opens the app.
- **A question to the farm can go unseen.** On that side, Ann writes "Farm, can you offer stew meat?", in a box that says that the farm can read it. Only Bo is emailed, and the farmer's list has no sign of a message. Sixteen days later the side was overdue, and the farmer still had no email.
- **Mending a cut's capitals takes it out of both rankings.** The farmer changes "Chuck roasts" to "Chuck Roasts", and updates a side where both had it first. Chuck becomes "Chuck steaks", shown as the "1st choice" of both. The preview does warn of it. But NOTES.md says that capitals and spacing don't make a name different. Against that line too, one section can offer both "Rib eye" and "Ribeye".
- **Emails are lost in a long outage.** With the relay down for 24 hours after a lock, Ann's email with her balance came late. After 80 hours it never came.
- **A data file that's cut short is accepted.** With half of state.1, as from a copy that didn't finish, the server started despite DATA_THERE=1, and $600 of payments were gone. Only its log warned of that. This is the store's way of starting. It refused an empty, missing or altered file.
- **Long names spoil two layouts.** With two household names of 39 characters, the sheet's last column is cut off at 1280 wide. If Bo's name is one word of 100 letters, Ann's list and her ranking tab are four times as wide as her phone.

### What I tried
The review above did most of its page work in scenes, so I mostly used the built server, with Chromium and a mail relay on the loopback address.
- **Doing things twice:** double clicks on Accept, Drop, Approve, Withdraw, Save, the roles and Disable, and holding Enter on Withdraw.
- **Ranking:** dragging by mouse and by finger, scrolling over a ranking, canceling the question after a drag, 70 seconds offline, and reloading or signing out with changes still unsent.
- **Forms:** two farmers changing different prices, a reload halfway through a section or a new side, and typing while a message is being sent. An unsent message after a sign-out, and after the session ends.
- **Accounts:** two admins disabling or demoting each other at once, deleting an invitation while its side is opened, inviting a member or an invited admin again, and joining when already invited. Being demoted or disabled with a screen open, two people in one browser, and ADMIN_EMAIL set to an address that's taken.
- **Lists and screens:** sorting and searching 60 sides, 2,000 people, three time zones, a customer at the farmer's addresses, and the farmer's screens at 360 wide.
- **Running it:** a relay that refuses some addresses among good ones, a title with a leading dot and emoji in an email, no mail settings, plain HTTP by a name in HOSTS, a second server on one folder, and DATA through a link. README.md's `stet release` command passed, but its `--verify` step and `stet deploy docker` need tools that this copy of Stet lacks. So out/backup is untried.
