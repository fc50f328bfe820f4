# Notes

## Open questions
There are none.

## Rules that always hold
### Money
- No gift is used outside its purposes. Every penny that it has paid and not had back, or that's set aside from it, is for a purpose that it allows.
- No gift is used beyond its amount. Counted up to any day, the bills that it has paid, less their refunds, never exceed it.
- What's left to pay of every approved or part-paid purchase is covered to the penny. No bill, refund, closing or withdrawal leaves another one short.
- A purchase is called unaffordable only if no rearrangement of the unpaid ones covers it.
- A bill's sources are exactly those that the treasurer was shown for their choice of gift when they pressed.
- No bill or refund ever changes, and nor do its gifts.
- A refund returns only to the gifts that paid its bill, and never more in all than each paid.
- A bill, a refund or a closing is refused if the purchase has a bill or a refund that the treasurer hadn't seen.
- A closing, a last bill or a withdrawal is refused if an increase has been approved that the treasurer hadn't been shown.
- A bill is only paid from gifts that had arrived by its date. There are no transfers between gifts.
- No bill is paid without approval. Counted up to any day, a purchase's bills less its refunds never exceed what had been approved for it. A refund counts from its date, and an increase from the day that it's approved.
- A purchase has one purpose, so one that serves two is proposed as two purchases. An increase always has its purchase's purpose.
- A purpose is never renamed, and stays while a gift or a purchase names it.

### Votes
- A trustee who is named as benefiting from a purchase can't vote on it, and a name is never taken off.
- Anyone named as benefiting from a purchase, or from any earlier increase of it, is named on its next increase.
- An increase is decided like any proposal. A purchase has one open at most, and only while it's approved or part paid.
- Only trustees vote, each in their own name, and once.
- A purchase is approved only by more than half of the trustees who may vote on it, and never by fewer than two. Their votes were cast for it as it now stands.
- Once a vote has closed, its time, its voters, its votes and who is named as benefiting never change.

### Names
- No invitation or renaming gives a person a name that another has. Capitals and extra spaces make no difference, and those who are only invited, or are disabled, count too.
- An invitation never gives one person another's place or offices.

### Who may see and do what
Membership is by invitation. One person can hold several of these, as a treasurer who is also a trustee does.

| Who | May |
|-|-|
| A visitor | Sign in, and nothing else |
| Any member | See every gift, purchase, vote, minute and statement |
| A trustee | Propose a purchase or an increase, amend or withdraw their own while it's open, vote, comment, and declare that they benefit |
| A treasurer | Keep the purposes, record and correct gifts, see who gave them, comment, name a trustee as benefiting, record bills and refunds, close a part-paid purchase, and withdraw any proposal, or any purchase that has no bill |
| An admin | Invite people, see their email addresses, rename or disable them, and appoint trustees, treasurers and admins |

- Only a treasurer sees a gift's confidential note of who gave it. An admin could make themselves one, which the minute book would show. The note goes when its gift is removed.
- The minute book is only added to, and nobody writes in it from another's account. It records whatever an admin does to anyone's account.

## Other rules that a user would notice
- A proposal holds no money until it's approved. Two may each be affordable when both together aren't.
- The gifts with the fewest purposes are used first, and of those the oldest, so that general funds are kept for last. Unpaid purchases are moved if that spares a broader gift.
- Unpaid purchases move by themselves to a narrower gift when one arrives or is freed.
- A treasurer may choose a gift for one bill to be paid first from. With none chosen, the book decides. They're offered each gift that allows the purpose and has money unspent, in the order that the book uses them, whatever the bill's date. Unspent is what was given, less bills, plus refunds, whether or not it's set aside.
- The chosen gift pays the whole bill, or all that's unspent of it if that's less. It's listed first on the bill, so a refund reaches it last, and the bill's minute names it.
- If the chosen gift can't pay that full part, the bill is refused. That may be money that an approved purchase can't do without, or that the gift didn't hold on the bill's date. The treasurer can choose again, or enter the bill in two parts.
- The other gifts pay any remainder, narrowest and then oldest first. Unpaid purchases move to make room, even to a broader gift. A gift is only passed over for money that an approved purchase can't do without, or that it didn't hold on the bill's date.
- A refused bill's dialog says why, and keeps what was entered. A chosen gift stays chosen even if it's no longer on offer, and the bill is refused until the treasurer chooses again.
- A gift's page marks money that's set aside as "Set aside", whether its purchase is approved or part paid.
- A bill is its purchase's last unless the treasurer says that more is to come. The last makes it Paid, and frees the rest.
- With more to come it's Part paid, even with nothing left. The rest stays set aside, moves like any unpaid purchase's money, and keeps its place in the order of approval.
- A part-paid purchase can't be withdrawn, even if all its bills are refunded. A treasurer can close it with a reason, which makes it Paid and frees the rest.
- An approved increase adds to what's left to pay, and earlier votes stand as they were. An increase has a page and a line in the list of its own, and goes by its purchase's name. Amending one changes only its amount or its reason, which can't be blank.
- An open increase is withdrawn when its purchase becomes Paid or is withdrawn. One that was approved stays so.
- A refund is of one bill, with a reason and a date from the bill's to today. It goes back to that bill's gifts, the last listed first, in the order that refunds are recorded. The shares are shown before the press, and are those that are saved.
- A refund adds to what's left to pay while its purchase is part paid. Once it's Paid, it stays so, and the money is freed.
- A refund that an earlier release recorded as a gift stays a gift.
- A bill and a refund of the same date count together, whichever was recorded first.
- What a gift, a purpose or the chapel has spent is its bills less their refunds, and so is a Paid purchase's amount in the list. Any other purchase is listed at what's approved or asked for. The statement alone keeps the two apart, and never counts a refund as received.
- A gift can be corrected or removed only if every approved purchase is still covered. It has to allow a bill's purpose until it has had back all that it paid of that bill, whenever that is.
- A gift that a bill lists can't be removed or dated after that bill, even if it's refunded in full. It can't be made less than it had paid out on any day.
- A bill can't be dated before its approval, and neither a bill nor a gift can be dated in the future.
- With no gift chosen, if a purchase has moved to a gift that came after its bill's date, or to money that was refunded after it, the bill goes back to what the gifts held on its day as it's recorded, and unpaid purchases move to make room. A bill that an earlier release paid from a later gift stays so, and can show that gift below zero in a statement.
- A bill can't be recorded until its sources are on the screen. If those gifts, their titles or their shares have changed when the press arrives, nothing is saved, and the new ones are shown for another press.
- If an increase is approved while the dialog for a closing, a last bill or a withdrawal is open, the next press saves nothing. The dialog says so, keeps what was entered, and shows the new figures for another press. A bill with more to come isn't stopped by that.
- A stale bill or closing for a purchase that has meanwhile become Paid is told that it has already been paid.
- A late bill's date is refused if the gifts of its day have since been spent or promised.
- The payment dialog names each other purchase whose whole remainder could be paid by one bill of the entered date now, but couldn't afterwards. It suggests entering that cheque first, or choosing another gift. The warning follows the amount, the date and the choice, and never changes the sources or stops a press.
- A treasurer may pay a bill that they benefit from.
- The minute book is the check on the officers, and on who is named as benefiting. So changing the trustees, even during a vote, widening a gift's purposes and naming someone as benefiting don't wait for a second person.
- Being named as benefiting doesn't follow a purchase that's proposed again.
- A purchase is declined once half of those who may vote on it are against.
- A vote can be changed until the purchase is decided. Amending a purchase clears its votes.
- Only a trustee's own press decides a purchase. If it has the votes but not the money, it stays open, and a trustee confirms it once the money is there.
- An invitation can't be withdrawn while its person is named as benefiting from a purchase that's open or could still be increased, or from an increase of one. Once it is, a closed vote lists them as "Someone who never joined", and the minutes keep their name.
- A name that another person has is refused at the name's field. Anyone may keep their own name when they're invited again, or have its capitals or spaces changed. A withdrawn invitation frees its name, and so does a renaming.
- Inviting someone at an address that another's invitation has is refused at the email field, which says whose it is. The same name gets a new link, and any other change of name takes Rename. A disabled invitation keeps its address, and nobody can be invited there until it's enabled.
- Two people to whom an earlier release gave one name both keep it, until an admin renames either.
- An admin who is added through the settings gets the first free name of "Admin", "Admin 2", "Admin 3" and so on.
- Disabling someone takes away their offices, and they stay named as benefiting. An admin's tick stays, and counts again if they're enabled.
- Someone who is only invited can be disabled too, which ends their link for good. Once enabled they're Invited, and have no link until they're invited again.
- Disable's confirmation lists each purchase that's open or could still be increased, if they're named on it or on any of its increases, however that ended. It then says that a new account would have to be named afresh.
- A minute keeps the name that its author had at the time. One that an earlier release wrote shows their name as it is now.
- An open purchase counts only the votes of those who are trustees now. A vote counts again if its trustee is reappointed.
- A statement's year runs from 1 September, and counts each bill and refund on its own date. So a bill, a refund or a gift that's entered late changes an earlier year's statement. A past year in which nothing was given, spent or refunded has none.
- Money is in pounds, and dates are those of the UK.
