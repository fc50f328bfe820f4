# Chapel Spending Book

This is a web app that keeps a small chapel's spending book. Much of a chapel's money is given for particular purposes, such as the roof or music, and the book works out which gifts can pay for each purchase.

The treasurer records each gift and the purposes that it allows. Trustees propose purchases. Before they vote, they see which gifts would pay and which unpaid purchases would move to make room, or exactly why there isn't enough. They vote again on an increase if a purchase overruns. The treasurer records each purchase's bills and any refunds, and may choose the gift that a bill is paid first from. Every member can see what became of each gift, read the minute book, and print the year's statement.

NOTES.md has the rules, and says who may do what.

## Try it
This example goes from an empty book to a paid bill. Start the server in this folder, with its book in a new temporary one:

    DATA=$(mktemp -d) ADMIN_EMAIL=you@example.com ADMIN_PASSWORD=a-long-password stet run

1. **Sign in** with that email and password, at the address that it prints. You're called Admin, and the overview lists what's left to set up.
2. **Appoint the officers.** Under People, invite Ann at ann@example.com. Tick Trustee for both of you, and Treasurer for yourself. `stet run` prints her link in place of mailing it. Open that in a private window, choose a password, and sign in there as Ann.
3. **Add the purposes.** Back in your own window, add Roof, Music and Children under Purposes.
4. **Record two gifts** under Gifts, each for "Only certain purposes". First record Concert, £500 for Music and Children, and then Bequest, £500 for Music and Roof.
5. **Approve a purchase.** Under Purchases, propose Organ at £400 for Music. The form shows £400.00 from Concert. Put it to the trustees, and vote in favour. Once Ann has opened it from her overview and voted in favour too, it's Approved.
6. **Approve one that moves it.** Propose Toys at £300 for Children, which only Concert allows. The form shows £300.00 from Concert, and says "Organ would take £200.00 from Bequest, in place of £200.00 from Concert." Put it to the trustees, and both vote in favour. Organ's page now has £200.00 set aside from each gift.
7. **Pay a bill.** On Organ's page, press "Mark as paid" and change the amount to 350. The dialog shows £200.00 from Concert and £150.00 from Bequest, and says "That frees the other £50.00." Press "Record the payment", and Organ is Paid.

The overview now shows these figures. What's set aside is for Toys, and what's free is in Bequest.

| Given | Spent | Set aside | Free |
|-|-|-|-|
| £1,000.00 | £350.00 | £300.00 | £350.00 |

Without DATA, the book is kept in the folder data/. The server also starts with no settings at all, but then has nobody who can sign in. "Putting it online", below, has the settings for a real chapel.

## What it doesn't prevent
- **The minute book is the only check on the officers, and on who is named as benefiting.** None of those acts waits for a second person, so someone should read it. An admin can change the trustees during a vote, appoint two addresses of their own, or become a treasurer and read who gave each gift. A treasurer can widen a gift's purposes. A treasurer or a proposer can name as benefiting those who would vote against.
- **Being named as benefiting doesn't follow a purchase that's proposed again.** A named trustee can withdraw their own proposal, propose it afresh with no names, and vote on it, unless a treasurer names them first.
- **Being named as benefiting doesn't follow a person to a new account,** since the book can't tell whose that is. Someone who is disabled and invited at another address can vote until they're named afresh. Disable lists the purchases to see to: a treasurer names the new account on whatever is open, and a proposer ticks it on any later increase.
- **A cheque can still be entered twice on purpose, or by someone who doesn't read.** A press is refused after a bill or a refund that the treasurer hadn't been shown, and the dialog lists those already recorded. References aren't compared.
- **Entering one late cheque can still cost another its date,** since the book can't know which have been written. The payment dialog warns of each purchase whose whole remainder could then no longer be paid by one bill of the same date. It doesn't look at cheques of other dates, at part payments, or at several cheques together.
- **A refund that's recorded by mistake can't be undone.** While the purchase is part paid, a further bill puts the figures right. Once it's Paid, that takes a new purchase.
- **A bill that's wrongly left as the last can't be followed by another.** "More is to come" starts unticked. The purchase stays Paid even if the bill is refunded in full, so the rest needs a new vote.
- **A bill that was paid before its vote can't have its true date.** An urgent repair in late August could therefore fall in the wrong year's statement.
- **A gift's notes and a proposal's reasons can be overwritten, and the old words aren't shown.** The minute says only that they have changed, and doesn't mention a proposal's reasons if its name, purpose or cost changed too.
- **A giver's name that's put in a gift's title stays in the minutes.** Every member can still read it there after the gift is renamed, so put it in the treasurer's private note instead.

## What is proved
The proofs take Stet's store on trust, and say nothing of a call that panics, which gives an error and saves nothing. They end at the server's reply. They say what can't be saved, and not that whatever is allowed will be. Those about which gifts pay and what can be afforded rest on the checks in the next section.

### The money
These hold for every change that the server can make (src/money_rules.stet and src/purchase_rules.stet). A new release checks that the saved book keeps the first four as it starts, and that check is proved to miss nothing.
- No gift is used outside its purposes or beyond its amount, as a treasurer has last recorded them. What it has paid of a bill only has to be for one of its purposes until it has had that back.
- What's set aside for an approved or part-paid purchase is what's left to pay, to the penny, so no bill, refund, closing or withdrawal leaves one short. No other purchase has anything set aside.
- Counted up to any day, bills less refunds never exceed a gift that paid them, or what was approved for their purchase. An increase counts from the day that it was approved, but the first amount counts on any day.
- What the gifts pay of a bill, or get back of a refund, adds up to it. A refund is dated no earlier than its bill, returns only to that bill's gifts, and never more in all than each paid.
- A saved bill or refund never changes, and nor does each gift's share of it. Only a treasurer adds either, or closes a purchase.
- A bill is only added while its purchase is approved or part paid. A part-paid purchase is never withdrawn, and a Paid one only gains refunds.
- A new bill is only paid from gifts that had arrived by its date, and a gift's date is never put later than a bill that it has paid.

### Votes and people
These also hold for every change (src/purchase_rules.stet and src/state.stet).
- Only a trustee who isn't named as benefiting casts a vote, and only in their own name. Each name that the server is sent is saved, and is never taken off.
- Amending a proposal clears its votes.
- A purchase is approved only if at least two trustees are in favour, and they're more than half of those who may vote. Each is counted once, and only while they may vote. A trustee here is an account, and nothing stops an admin from holding two.
- An increase is decided by the same rules, and its purchase gains just the amount that was voted for. It has its purchase's purpose, and names everyone who was named on the purchase or on an earlier increase. A purchase has one open at most, and only while it's approved or part paid.
- When a vote closes, the book records the time and who could vote. Those never change, and nor do its votes or who is named as benefiting. Its count doesn't depend on who the trustees are today.
- Gifts and purchases only name purposes that are on the list. A purpose is never renamed, and stays while one of them names it.
- Nobody is given a name that another person has, though two who already share one may keep it. Names that merely look alike count as different.
- An invitation changes nobody's offices, gives a newcomer none, and leaves everyone their name, but for capitals and spaces (src/people.stet).
- Only a treasurer changes gifts and purposes, and only an admin appoints trustees and treasurers.
- The minute book is only added to.

### Recording a bill or a refund
These are claimed in src/bills.stet, src/refunds.stet and src/proposals.stet.
- A bill or a refund is saved with just the gifts and amounts that the dialog sent.
- A bill, a refund or a closing is refused unless the dialog sent the purchase's present count of bills and refunds.
- A closing, a last bill or a withdrawal is refused unless the dialog sent the total of the purchase's approved increases.
- "Pay first from" offers just the gifts that allow the purpose and have money unspent, each with that amount.

### What can be afforded
src/plans.stet says what that means. The first of these is proved from the saved book to the server's reply, and the rest are proved of the calculations alone.
- The proposal form, a purchase's page, the list and the overview call a purchase or an increase short just when no rearrangement of the unpaid ones covers it.
- A forecast never overstates a shortfall, and the totals that explain it add up.
- The gifts that a forecast offers allow the purchase, and add up to its cost.
- The most that a purpose could spend is right to the penny.
- A warning about open proposals names just those that can be afforded now, and couldn't be afterwards.

### The note of who gave a gift
src/privacy.stet has the proof about what others read.
- Only a treasurer can open or write one, and saving it changes nothing else.
- It leaves the book when its gift does. Its text can stay in the data folder and in backups.
- Nothing that anyone else reads in the book depends on a note, or on whether there is one. That doesn't cover the admin's list of people, the replies to changes, or a treasurer's other acts copying a note to where others can read it.

## What is checked on every call
- The search that picks the gifts (src/funding/) isn't proved. Its answer is checked, and the call gives an error if the check fails.
- If a gift is chosen, a bill is only saved with that gift listed first, and paying the whole bill or all that was unspent of it.

## What is only tested
### Throughout
- Whatever is allowed is saved, and a gift, an amendment or a vote is saved just as it was entered.
- The search always passes its check.
- The page shows the right figures and sentences, and sends what it shows. That includes the statement, and what a dialog says would be freed.

### The money, bills and refunds
- Narrower and older gifts are used first. "Pay first from" lists them in that order, and they pay a chosen gift's remainder in it.
- A refund repays the last listed gift first.
- A bill isn't dated before its purchase's first approval, and the other dates keep their rules.
- A bill is refused when it should be, and for the reason that's given.
- A purchase's count of bills and refunds goes up with each, and so catches one that the treasurer hadn't seen.

### Votes and people
- A purchase or an increase with the votes and the money is approved.
- A vote on a proposal's old wording is refused if it arrives after an amendment.
- Capitals and extra spaces make no difference to a name.
- A refused invitation leaves the earlier link working.
- Each act gets a minute, which says the right thing.

### What can be afforded
- A forecast never understates a shortfall, and the shortfalls in the list, the overview and the warnings are right.
- Each gift that a forecast offers has that much to spare, and the purchases that it says would move are the ones that do.
- Each screen gives the proved calculations the right figures.
- The warning that a bill would cost another its date names the right purchases.

### Who sees what
- Only members can read the book, and only an admin sees email addresses.
- A note of who gave a gift doesn't show in the admin's list of people, in the replies to changes, or through a treasurer's other acts. Scenes are played with and without the note to see that.

### How it's tested
- src/book.tests plays generated histories of gifts, votes, changes of trustees, bills with and without a chosen gift, refunds and increases over several years. After each event it compares the stages, tallies, sources, forecasts, warnings and every year's statement with the plain model in src/model.tests.
- Other tests break each of the store's rules on purpose, and cover stale screens, racing votes, names, bills and refunds, lost replies, a restart, and older books, with two people of one name or one payment to a purchase. One in src/main.tests follows the example above.
- test/twenty_years.py runs 1,200 gifts, 645 purchases, one more with 200 bills, 50 refunds and 50 increases, and a bill from some 300 gifts with one chosen, through the built server.

## The code
    stet test                                                   # needs Node 22.15 or later, and Chromium
    stet prove --thorough && stet test --thorough --scripts     # before a change lands
    stet accept                                                 # after a saved type changes

- src/ is the server. Start at state.stet and purchase.stet for the data, access.stet for who may do what, and book.stet for the money. bills.stet pays a bill, from the gifts that bill_sources.stet finds. The longer lemmas are in src/proofs/.
- site/ is the page, with a file for each screen, and share/ is what both use.
- package.stet limits what the server and the page can reach.

The page uses Stet's look, data tables, dialogs, toasts, icons and avatars. Three parts were left. A gift's purposes and the trustees who would benefit are checkboxes and not a MultiSelect. There are few of each, those that aren't ticked should be seen too, and a MultiSelect leaves out a name that's typed but not picked. Purchases are narrowed by the table's Status filter and not by tabs, so that one search covers them all. "Pay first from" is a plain select and not a SearchableSelect, which goes by an option's label, since two gifts can have the same name and amount.

## Putting it online
Stet's pages are experimental. For a hosting service, run `stet release --verify --target x86_64-linux-gnu` and then `stet deploy docker`, which adds a Dockerfile and out/backup. Ship everything in out/, and give it these settings. `stet doc DEPLOY BACKUPS` has the rest.
- HOST=0.0.0.0 serves other machines, and PORT is 8080 by default. HOSTS lists the names that people call it by, separated by commas, such as notes.example.com or a router's nas.lan or nas.fritz.box. The server refuses any other, apart from an address or a local name such as localhost.
- STET_BEHIND_PROXY=https says that a proxy in front of it handles TLS. With no proxy, as on a local network, set it to `none`. Passwords and cookies then travel unencrypted.
- DATA is the folder that it saves in, which has to be on a disk that lasts. After the first start, set DATA_THERE=1, so that it won't start empty if that disk is missing. Back it up with `out/backup --from FOLDER --to NEW_FOLDER`, and never with cp.
- A book that was saved when a purchase took one payment is upgraded as it's read. The release that saved it can't start on it afterwards, so take a backup first.
- Once a gift has lost the purpose of a bill that it had back, a release that didn't allow that can't start on the book.
- ADMIN_EMAIL and ADMIN_PASSWORD add an admin. Use an address that's yours, since its mail can reset the password. Any admin can demote or disable another. If no admin can sign in, a new address adds another, under a free name such as "Admin 2".
- SMTP is the mail relay's HOST:PORT, and SMTP_LOGIN is user:password@HOST if it needs a login. MAIL_FROM is the sender's address, and SITE_URL is where a mail's links lead. Nobody can be invited without these, or else SMTP=log, which prints each mail.
