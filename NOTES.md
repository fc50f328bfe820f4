# Notes

## Rules that always hold
### Money
- No gift is used outside its purposes. Every penny that it has paid and not had back, or that's set aside from it, is for a purpose that it allows.
- No gift is used beyond its amount. Counted up to any day, the bills that it has paid, less their refunds, never exceed it.
- A bill is only paid from gifts that had arrived by its date. There are no transfers between gifts.
- No bill is paid without approval. Counted up to any day, a purchase's bills less its refunds never exceed what had been approved for it. A refund counts from its date, even against a bill of the same date, and an increase from the day that it's approved.
- What's left to pay of every approved or part-paid purchase is covered to the penny. No bill, refund, closing, withdrawal or change to a gift leaves one short.
- A purchase is called unaffordable only if no rearrangement of the unpaid ones covers it.
- No bill or refund ever changes, and nor do its gifts.
- A refund returns only to the gifts that paid its bill, and never more in all than each paid.
- A purchase has one purpose, so one that serves two is proposed as two purchases. An increase always has its purchase's purpose.
- A purpose is never renamed, and stays while a gift or a purchase names it.
- A stale press saves nothing. The dialog says so, keeps what was entered, and shows the new figures for another press. These presses are stale:
  - a bill or a refund whose gifts, their titles or their shares aren't exactly those that were shown;
  - a bill, a refund or a closing, if the purchase has a bill or a refund that the treasurer hadn't seen;
  - a closing, a last bill or a withdrawal, if an increase has been approved that the treasurer hadn't been shown, or while the dialog was open. A bill with more to come isn't stopped by that.

### Votes
- Only trustees vote, each in their own name, and once.
- A trustee who is named as benefiting from a purchase can't vote on it, and a name is never taken off. Anyone named on a purchase, or on any earlier increase of it, is named on its next increase.
- A purchase is approved only by more than half of the trustees who may vote on it, and never by fewer than two. Their votes were cast for it as it now stands, so amending it clears them.
- An increase is decided like any proposal. A purchase has one open at most, and only while it's approved or part paid.
- Once a vote has closed, its time, its voters, its votes and who is named as benefiting never change.

### Names
- No invitation or renaming gives a person a name that another has. Capitals and extra spaces make no difference, and those who are only invited, or are disabled, count too.
- An invitation never gives one person another's place or offices.

### Who may see and do what
Membership is by invitation. One person can hold several of these, as a treasurer who is also a trustee does.

| Who | May |
|-|-|
| A visitor | Sign in, and nothing else |
| Any member | See every gift, purchase, vote, minute and statement |
| A trustee | Propose a purchase or an increase, amend or withdraw their own while it's open, vote, comment, and declare that they benefit |
| A treasurer | Keep the purposes, record and correct gifts, see who gave them, comment, name a trustee as benefiting, record bills (even one that they benefit from) and refunds, close a part-paid purchase, and withdraw any proposal, or any purchase that has no bill |
| An admin | Invite people, see their email addresses, rename or disable them, and appoint trustees, treasurers and admins |

- Only a treasurer sees a gift's confidential note of who gave it. The note goes when its gift is removed.
- The minute book is only added to, and nobody writes in it from another's account. It records whatever an admin does to anyone's account.

## Other rules that a user would notice
### Proposals
- A proposal holds no money until it's approved. Two may each be affordable when both together aren't.
- A vote can be changed until the purchase is decided. It's declined once half of those who may vote on it are against.
- An open purchase counts only the votes of those who are trustees now. A vote counts again if its trustee is reappointed.
- Only a trustee's own press decides a purchase. If it has the votes but not the money, it stays open, and a trustee confirms it once the money is there.
- If someone else's vote approves a proposal while its page is open, withdrawing it takes a second press, even if the dialog wasn't open yet.
- An increase has a page and a line in the list of its own, and goes by its purchase's name. Amending one changes only its amount or its reason, which can't be blank.
- An approved increase adds to what's left to pay. When its purchase becomes Paid or is withdrawn, an open increase is withdrawn, and an approved one stays so.

### Which gifts pay
- The gifts with the fewest purposes are used first, and of those the oldest, so that general funds are kept for last. Unpaid purchases move by themselves if that spares a broader gift, as when a narrower one arrives or is freed.
- A treasurer may choose a gift for one bill to be paid first from. They're offered each gift that allows the purpose and has money unspent, in the order that the book uses them, whatever the bill's date. Unspent is what was given, less bills, plus refunds, whether or not it's set aside.
- The chosen gift pays the whole bill, or all that's unspent of it if that's less. It's listed first, and the bill's minute names it. The other gifts pay any remainder in the usual order, and unpaid purchases move to make room, even to a broader gift.
- A gift only holds back money that an approved purchase can't do without, or that it didn't hold on the bill's date. If that keeps the chosen gift from paying its full part, the bill is refused, and the treasurer can choose again or enter it in two parts.
- With no gift chosen, a late bill whose purchase has since moved to a later gift, or to money that was refunded later, goes back to what the gifts held on its day. Unpaid purchases move to make room, and the date is refused if those gifts have been spent or promised. An earlier release's bill from a later gift can show that gift below zero in a statement.

### Bills and refunds
- A bill can't be dated before its approval, or a refund before its bill. No bill, refund or gift can be dated in the future.
- A bill can't be recorded until its sources are on the screen. If it's refused, the dialog says why and keeps what was entered. A chosen gift stays chosen even if it's no longer on offer, and the bill is refused until the treasurer chooses again.
- The warning that a bill would cost another its date suggests entering that cheque first, or choosing another gift. It follows the amount, the date and the choice, and never changes the sources or stops a press.
- A bill is its purchase's last unless the treasurer says that more is to come. The last makes it Paid, and frees the rest. Any later bill or closing, even a stale one, is told that it has already been paid.
- With more to come it's Part paid, even with nothing left. The rest stays set aside, moves like any unpaid purchase's money, and keeps its place in the order of approval.
- A part-paid purchase can't be withdrawn, even if all its bills are refunded. A treasurer can close it with a reason, which makes it Paid and frees the rest.
- A refund is of one bill, and has a reason. It goes back to that bill's gifts, the last listed first, in the order that refunds are recorded. It adds to what's left to pay while its purchase is part paid, and is freed once that's Paid.

### Gifts and figures
- A gift that a bill lists can't be removed or dated after that bill, even if it's refunded in full. It has to allow the bill's purpose until it has had back all that it paid of it, and can't be made less than it had paid out on any day.
- What a gift, a purpose or the chapel has spent is its bills less their refunds, and so is a Paid purchase's amount in the list. Any other purchase is listed at what's approved or asked for.
- A statement's year runs from 1 September. It keeps bills and refunds apart, never counts a refund as received, and goes by each one's own date. So a bill, a refund or a gift that's entered late changes an earlier year's statement. A past year in which nothing was given, spent or refunded has none.
- Money is in pounds, and dates are those of the UK.

### People
- A name that another person has is refused at the name's field. Anyone may keep their own, or have its capitals or spaces changed, even if an earlier release gave it to two people. A withdrawn invitation frees its name, and so does a renaming. An admin who is added through the settings gets the first free name of "Admin", "Admin 2", "Admin 3" and so on.
- Inviting someone at an address that another's invitation has is refused at the email field, which says whose it is. The same name gets a new link, and any other change of name takes Rename. A disabled invitation keeps its address, and nobody can be invited there until it's enabled.
- Remove and Disable mean the same purchases: those that are open or could still be increased, and that name the person as benefiting, on the purchase or on any of its increases, however that ended. While there's one, their invitation can't be removed. Disable's confirmation lists them, and then says that a new account would have to be named afresh.
- Once an invitation is removed, a closed vote lists its person as "Someone who never joined", and the minutes keep their name.
- Disabling someone takes away their offices, and they stay named as benefiting. An admin's tick stays, and counts again if they're enabled.
- Disabling someone who is only invited ends their link for good. Once enabled they're Invited, and have no link until they're invited again.
- A minute keeps the name that its author had at the time. One that an earlier release wrote shows their name as it is now.
