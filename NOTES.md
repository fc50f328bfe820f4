# Notes

## Open questions
The brief is silent on these. Each says what the app does until the owner decides otherwise.

- **How many votes approve a purchase?** More than half of the trustees who may vote on it, and never fewer than two, so that no trustee spends alone. A purchase that fewer than two trustees may vote on can't be approved.
- **Who is "everyone"?** Everyone who has been invited and has signed in. The public sees nothing.
- **Can a purchase have two purposes?** No. One that serves two is proposed as two purchases.
- **What if the bill isn't what was approved?** A smaller one can be paid, which frees the rest. A larger one is refused, and the difference needs a purchase of its own.
- **What if a bill is marked late, and the gifts of its day have since been spent or promised?** That date is refused, and the treasurer has to give one by which enough had arrived. The alternative is to let a later gift repay an earlier one, which the statement would have to show as a transfer.
- **What if a bill is marked as paid by mistake, or is refunded?** It stays paid, since its sources are fixed. The treasurer records the money that came back as a gift with the same purposes.
- **Who checks the officers?** Everyone, by reading the minute book, but only afterwards. Each of these needs no second person, and the alternative is that it waits for one:
  - An admin can change who the trustees are, even during a vote. By inviting two addresses of their own, one person can approve and pay anything.
  - A treasurer can widen a gift's purposes, so that roof money buys a piano.
  - A treasurer, or the proposer as they propose it, can name as benefiting those who would vote against. Two trustees out of five then carry it.
- **Does being named follow a purchase that's proposed again?** No. A trustee who is named can withdraw their own proposal, propose the same thing with no names, and vote on it, unless a treasurer names them first.
- **May two people have the same name?** Yes, and only an admin can then tell them apart. So a proposer could tick the wrong one as benefiting, and an admin could sign minutes with a trustee's name. The alternative is to refuse a name that's in use.
- **May a treasurer pay a bill that they benefit from?** Yes, since a chapel often has only one. They can't vote on it.

## Rules that always hold
### Money
- No gift is used outside its purposes.
- No gift is used beyond its amount.
- An approved purchase is covered to the penny, until it's paid or withdrawn.
- A purchase is called unaffordable only if no rearrangement of the unpaid ones covers it.
- A paid bill never changes, and nor do its sources.
- A bill is only paid from gifts that had arrived by its date.
- No bill is paid without approval, or for more than was approved.
- A purpose is never renamed, and stays while a gift or a purchase names it.

### Votes
- A trustee who is named as benefiting from a purchase can't vote on it, and a name is never taken off.
- Only trustees vote, each in their own name, and once.
- A purchase is approved only with enough votes, and those were cast for it as it now stands.
- Once a vote has closed, its time, its voters, its votes and who is named as benefiting never change.

### Who may see and do what
One person can hold several of these, as a treasurer who is also a trustee does.

| Who | May |
|-|-|
| A visitor | Sign in, and nothing else |
| Any member | See every gift, purchase, vote, minute and statement |
| A trustee | Propose a purchase, amend or withdraw their own while it's open, vote, comment, and declare that they benefit |
| A treasurer | Keep the purposes, record and correct gifts, see who gave them, comment, name a trustee as benefiting, mark bills as paid, and withdraw any unpaid purchase |
| An admin | Invite people, see their email addresses, rename or disable them, and appoint trustees, treasurers and admins |

- Only a treasurer sees a gift's confidential note of who gave it. An admin could make themselves one, which the minute book would show. The note goes when its gift is removed.
- The minute book is only added to, and nobody writes in it from another's account. It records whatever an admin does to anyone's account.

## Other rules that a user would notice
- A proposal holds no money until it's approved. Two may each be affordable when both together aren't.
- The gifts with the fewest purposes are used first, and of those the oldest, so that general funds are kept for last. Unpaid purchases are moved if that spares a broader gift.
- Unpaid purchases move by themselves to a narrower gift when one arrives or is freed.
- A gift can be corrected or removed only if its paid bills still stand and every approved purchase is still covered.
- A bill can't be dated before its approval, and neither a bill nor a gift can be dated in the future.
- If a purchase has moved to a gift that came after its bill's date, the bill goes back to earlier gifts as it's marked as paid, and unpaid purchases move to make room. A bill that an earlier release paid from a later gift stays so, and can show that gift below zero in a statement.
- A purchase is declined once half of those who may vote on it are against.
- A vote can be changed until the purchase is decided. Amending a purchase clears its votes.
- Only a trustee's own press decides a purchase. If it has the votes but not the money, it stays open, and a trustee confirms it once the money is there.
- An invitation can't be withdrawn while its person is named as benefiting from an open purchase. Once it is, a closed vote lists them as "Someone who never joined", and the minutes keep their name.
- Disabling someone takes away their offices.
- A minute keeps the name that its author had at the time. One that an earlier release wrote shows their name as it is now.
- An open purchase counts only the votes of those who are trustees now. A vote counts again if its trustee is reappointed.
- A statement's year runs from 1 September, and counts a bill on the day that it was paid. So a bill or a gift that's entered late changes an earlier year's statement. A past year in which nothing was given or spent has none.
- Money is in pounds, and dates are those of the UK.
