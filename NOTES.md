# Notes

## Open questions
The brief is silent on these. Each says what the app does until the owner decides otherwise.

- **What if the bill isn't what was approved?** A smaller one can be paid, which frees the rest. A larger one is refused, and the difference needs a purchase of its own.
- **What if a bill is marked as paid by mistake, or is refunded?** It stays paid, since its sources are fixed. The treasurer records the money that came back as a gift with the same purposes.

## Rules that always hold
### Money
- No gift is used outside its purposes.
- No gift is used beyond its amount.
- An approved purchase is covered to the penny, until it's paid or withdrawn. No payment or withdrawal leaves another one short.
- A purchase is called unaffordable only if no rearrangement of the unpaid ones covers it.
- A bill's sources are exactly those that the treasurer was shown when they pressed.
- A paid bill never changes, and nor do its sources.
- A bill is only paid from gifts that had arrived by its date. There are no transfers between gifts.
- No bill is paid without approval, or for more than was approved.
- A purchase has one purpose, so one that serves two is proposed as two purchases.
- A purpose is never renamed, and stays while a gift or a purchase names it.

### Votes
- A trustee who is named as benefiting from a purchase can't vote on it, and a name is never taken off.
- Only trustees vote, each in their own name, and once.
- A purchase is approved only by more than half of the trustees who may vote on it, and never by fewer than two. Their votes were cast for it as it now stands.
- Once a vote has closed, its time, its voters, its votes and who is named as benefiting never change.

### Names
- No invitation or renaming gives a person a name that another has. Capitals and extra spaces make no difference, and those who are only invited, or are disabled, count too.

### Who may see and do what
Membership is by invitation. One person can hold several of these, as a treasurer who is also a trustee does.

| Who | May |
|-|-|
| A visitor | Sign in, and nothing else |
| Any member | See every gift, purchase, vote, minute and statement |
| A trustee | Propose a purchase, amend or withdraw their own while it's open, vote, comment, and declare that they benefit |
| A treasurer | Keep the purposes, record and correct gifts, see who gave them, comment, name a trustee as benefiting, mark bills as paid, and withdraw any unpaid purchase |
| An admin | Invite people, see their email addresses, rename or disable them, and appoint trustees, treasurers and admins |

- Only a treasurer sees a gift's confidential note of who gave it. An admin could make themselves one, which the minute book would show. The note goes when its gift is removed.
- The minute book is only added to, and nobody writes in it from another's account. It records whatever an admin does to anyone's account.

## Other rules that a user would notice
- A proposal holds no money until it's approved. Two may each be affordable when both together aren't.
- The gifts with the fewest purposes are used first, and of those the oldest, so that general funds are kept for last. Unpaid purchases are moved if that spares a broader gift.
- Unpaid purchases move by themselves to a narrower gift when one arrives or is freed.
- A gift can be corrected or removed only if its paid bills still stand and every approved purchase is still covered.
- A bill can't be dated before its approval, and neither a bill nor a gift can be dated in the future.
- If a purchase has moved to a gift that came after its bill's date, the bill goes back to earlier gifts as it's marked as paid, and unpaid purchases move to make room. A bill that an earlier release paid from a later gift stays so, and can show that gift below zero in a statement.
- A bill can't be recorded until its sources are on the screen. If those gifts, their titles or their shares have changed when the press arrives, nothing is saved, and the new ones are shown for another press.
- A late bill's date is refused if the gifts of its day have since been spent or promised.
- A treasurer may pay a bill that they benefit from.
- The minute book is the check on the officers, and on who is named as benefiting. So changing the trustees, even during a vote, widening a gift's purposes and naming someone as benefiting don't wait for a second person.
- Being named as benefiting doesn't follow a purchase that's proposed again.
- A purchase is declined once half of those who may vote on it are against.
- A vote can be changed until the purchase is decided. Amending a purchase clears its votes.
- Only a trustee's own press decides a purchase. If it has the votes but not the money, it stays open, and a trustee confirms it once the money is there.
- An invitation can't be withdrawn while its person is named as benefiting from an open purchase. Once it is, a closed vote lists them as "Someone who never joined", and the minutes keep their name.
- A name that another person has is refused at the name's field. Anyone may keep their own name when they're invited again, or have its capitals or spaces changed. A withdrawn invitation frees its name, and so does a renaming.
- Two people to whom an earlier release gave one name both keep it, until an admin renames either.
- An admin who is added through the settings gets the first free name of "Admin", "Admin 2", "Admin 3" and so on.
- Disabling someone takes away their offices.
- A minute keeps the name that its author had at the time. One that an earlier release wrote shows their name as it is now.
- An open purchase counts only the votes of those who are trustees now. A vote counts again if its trustee is reappointed.
- A statement's year runs from 1 September, and counts a bill on the day that it was paid. So a bill or a gift that's entered late changes an earlier year's statement. A past year in which nothing was given or spent has none.
- Money is in pounds, and dates are those of the UK.
