# Chapel Spending Book

A small chapel's spending book. The treasurer records each gift and the purposes that it allows. Trustees propose purchases, and see before they vote which gifts would pay, which unpaid purchases would move to make room, or exactly why there isn't enough. The treasurer records each purchase's bills and any refunds, and may choose the gift that a bill is paid first from. The trustees vote on an increase if a purchase overruns, and every member can see what became of each gift, read the minute book, and print the year's statement.

    ADMIN_EMAIL=you@example.com ADMIN_PASSWORD=a-long-password stet run

Open the address that it prints, and sign in. Under People, invite the others, and tick a treasurer and at least two trustees. `stet run` prints each invitation's link in place of mailing it. The overview lists what's left to set up. The server also starts with no settings, but then has nobody who can sign in.

NOTES.md has the rules, and who may do what.

## What it doesn't prevent
- **The minute book is the only check on the officers, and on who is named as benefiting.** None of those acts waits for a second person, so someone should read it. An admin can change the trustees during a vote, appoint two addresses of their own, or become a treasurer and read who gave each gift. A treasurer can widen a gift's purposes. A treasurer or a proposer can name as benefiting those who would vote against.
- **Being named as benefiting doesn't follow a purchase that's proposed again.** A named trustee can withdraw their own proposal, propose it afresh with no names, and vote on it, unless a treasurer names them first.
- **Being named as benefiting doesn't follow a person to a new account,** since the book can't tell whose that is. Someone who is disabled and invited at another address can vote until they're named afresh. Disable lists the purchases to see to: a treasurer names the new account on whatever is open, and a proposer ticks it on any later increase.
- **A cheque can still be entered twice on purpose, or by someone who doesn't read.** A press is refused after a bill or a refund that the treasurer hadn't been shown, and the dialog lists those already recorded. References aren't compared.
- **Entering one late cheque can still cost another its date,** since the book can't know which have been written. The payment dialog warns of each purchase whose whole remainder could then no longer be paid by one bill of the same date. It doesn't look at cheques of other dates, at part payments, or at several cheques together.
- **A refund that's recorded by mistake can't be undone.** While the purchase is part paid, a further bill puts the figures right. Once it's Paid, that takes a new purchase.

## How sure each rule is
Four limits apply throughout.
- The proofs take Stet's store on trust, and say nothing of a call that panics, which gives an error and saves nothing.
- They end at the server's reply. What the page shows, and that it sends what it shows, is only tested.
- They say what can't be saved, and not that whatever is allowed will be. That's only tested, and so is that a gift, an amendment or a vote is saved just as it was entered.
- The search that picks the gifts (src/funding/) isn't proved. Its answer is checked on every call, and the call gives an error if the check fails. The rules on which gifts pay and what can be afforded rest on that check. That the search always passes it is only tested.

**Proved of the money, for every change that the server can make** (src/money_rules.stet and src/purchase_rules.stet). A new release checks that the saved book keeps the first four rules as it starts, and that check is proved to miss nothing.
- No gift is used outside its purposes or beyond its amount, as a treasurer has last recorded them. What it has paid of a bill only has to be for one of its purposes until it has had that back.
- What's set aside for an approved or part-paid purchase is what's left to pay, to the penny, so no bill, refund, closing or withdrawal leaves one short. No other purchase has anything set aside.
- Counted up to any day, bills less refunds never exceed a gift that paid them, or what was approved for their purchase. An increase counts from the day that it was approved. That a bill isn't dated before the purchase's first approval is only tested.
- What the gifts pay of a bill, or get back of a refund, adds up to it. A refund is dated no earlier than its bill, returns only to that bill's gifts, and never more in all than each paid. That the last listed gift is repaid first is only tested.
- A saved bill or refund never changes, and nor does each gift's share of it. Only a treasurer adds either, or closes a purchase.
- A bill is only added while its purchase is approved or part paid. A part-paid purchase is never withdrawn, and a Paid one only gains refunds.
- A new bill is only paid from gifts that had arrived by its date, and a gift's date is never put later than a bill that it has paid.

**Proved of votes and people, for every change** (src/purchase_rules.stet and src/state.stet).
- Only a trustee who isn't named as benefiting casts a vote, and only in their own name. Each name that the server is sent is saved, and is never taken off.
- Amending a proposal clears its votes. That a vote on the old wording is refused if it arrives afterwards is only tested.
- A purchase is approved only if at least two trustees are in favour, and they're more than half of those who may vote. Each is counted once, and only while they may vote. A trustee here is an account, and nothing stops an admin from holding two.
- An increase is decided by the same rules, and its purchase gains just the amount that was voted for. It has its purchase's purpose, and names everyone who was named on the purchase or on an earlier increase. A purchase has one open at most, and only while it's approved or part paid.
- When a vote closes, the book records the time and who could vote. Those never change, and nor do its votes or who is named as benefiting. Its count doesn't depend on who the trustees are today.
- Gifts and purchases only name purposes that are on the list. A purpose is never renamed, and stays while one of them names it.
- Nobody is given a name that another person has, though two who already share one may keep it. That capitals and extra spaces make no difference is only tested, and names that merely look alike count as different.
- An invitation changes nobody's offices, gives a newcomer none, and leaves everyone their name, but for capitals and spaces (src/people.stet). That a refused one leaves the earlier link working is only tested.
- Only a treasurer changes gifts and purposes, and only an admin appoints trustees and treasurers.
- The minute book is only added to. That each act gets a minute, and what it says, is only tested.

**Proved of recording a bill or a refund** (src/bills.stet and src/refunds.stet).
- It's saved with just the gifts and amounts that the dialog sent.
- A bill, a refund or a closing is refused unless the dialog sent the purchase's present count of bills and refunds. That this count goes up with each, and so catches one that the treasurer hadn't seen, is only tested.
- A closing, a last bill or a withdrawal (src/proposals.stet) is refused unless the dialog sent the total of the purchase's approved increases. That the dialog then says what would be freed is only tested.
- "Pay first from" offers just the gifts that allow the purpose and have money unspent, each with that amount. Their order is only tested.
- If a gift is chosen, the bill is only saved with that gift listed first, and paying the whole bill or all that was unspent of it. That's checked on every call. Which gifts pay the remainder, and when and why a bill is refused, are only tested.

**Proved of what can be afforded** (src/plans.stet says what that means).
- The proposal form, a purchase's page, the list and the overview call a purchase or an increase short just when no rearrangement of the unpaid ones covers it.
- A forecast never overstates a shortfall, and the totals that explain it add up. That it never understates one is only tested, and so are the shortfalls in the list, the overview and the warnings.
- The gifts that a forecast offers allow the purchase, and add up to its cost. That each has that much to spare, and which purchases would move, are only tested.
- The most that a purpose could spend is right to the penny.
- A warning about open proposals names just those that can be afforded now, and couldn't be afterwards. The warning that a bill would cost another its date is only tested.

The first of these is proved from the saved book to the server's reply. The rest are proved of the calculations, and that each screen gives them the right figures is only tested.

**Proved of the note of who gave a gift** (src/privacy.stet).
- Only a treasurer can open or write one, and saving it changes nothing else.
- It leaves the book when its gift does. Its text can stay in the data folder and in backups.
- Nothing that anyone else reads in the book depends on a note, or on whether there is one. That doesn't cover the admin's list of people, the replies to changes, or a treasurer's other acts copying a note to where others can read it. Those are only tested, by playing scenes with and without the note.

**Only tested:** that a purchase or an increase with the votes and the money is approved, that narrower and older gifts are used first, the other figures and sentences on the screens, the statement, the other dates, who may read the book, and that only an admin sees email addresses.
- src/book.tests plays generated histories of gifts, votes, changes of trustees, bills with and without a chosen gift, refunds and increases over several years. After each event it compares the stages, tallies, sources, forecasts, warnings and every year's statement with the plain model in src/model.tests.
- Other tests break each of the store's rules on purpose, and cover stale screens, racing votes, names, bills and refunds, lost replies, a restart, and older books, with two people of one name or one payment to a purchase.
- test/twenty_years.py runs 1,200 gifts, 645 purchases, one more with 200 bills, 50 refunds and 50 increases, and a bill from some 300 gifts with one chosen, through the built server.

## The code
    stet test                                                   # needs Node 22.15 or later, and Chromium
    stet prove --thorough && stet test --thorough --scripts     # before a change lands
    stet accept                                                 # after a saved type changes

- src/ is the server. Start at state.stet and purchase.stet for the data, access.stet for who may do what, and book.stet for the money. Its longer lemmas are in src/proofs/.
- site/ is the page, with a file for each screen, and share/ is what both use.
- package.stet limits what the server and the page can reach.

The page uses Stet's look, data tables, dialogs, toasts, icons and avatars. Three parts were left. A gift's purposes and the trustees who would benefit are checkboxes and not a MultiSelect. There are few of each, those that aren't ticked should be seen too, and a MultiSelect leaves out a name that's typed but not picked. Purchases are narrowed by the table's Status filter and not by tabs, so that one search covers them all. "Pay first from" is a plain select and not a SearchableSelect, which goes by an option's label, since two gifts can have the same name and amount.

## Putting it online
Stet's pages are experimental. For a hosting service, run `stet release --verify --target x86_64-linux-gnu` and then `stet deploy docker`, which adds a Dockerfile and out/backup. Ship everything in out/, and give it these settings. `stet doc DEPLOY BACKUPS` has the rest.
- HOST=0.0.0.0 serves other machines, and PORT is 8080 by default. HOSTS lists the names that people call it by, separated by commas, such as notes.example.com or a router's nas.lan or nas.fritz.box. The server refuses any other, apart from an address or a local name such as localhost.
- STET_BEHIND_PROXY=https says that a proxy in front of it handles TLS. With no proxy, as on a local network, set it to `none`. Passwords and cookies then travel unencrypted.
- DATA is the folder that it saves in, which has to be on a disk that lasts. After the first start, set DATA_THERE=1, so that it won't start empty if that disk is missing. Back it up with `out/backup --from FOLDER --to NEW_FOLDER`, and never with cp.
- A book that was saved when a purchase took one payment is upgraded as it's read. The release that saved it can't start on it afterwards, so take a backup first.
- Once a gift has lost the purpose of a bill that it had back, a release that didn't allow that can't start on the book.
- ADMIN_EMAIL and ADMIN_PASSWORD add an admin. Use an address that's yours, since its mail can reset the password. Any admin can demote or disable another. If no admin can sign in, a new address adds another, under a free name such as "Admin 2".
- SMTP is the mail relay's HOST:PORT, and SMTP_LOGIN is user:password@HOST if it needs a login. MAIL_FROM is the sender's address, and SITE_URL is where a mail's links lead. Nobody can be invited without these, or else SMTP=log, which prints each mail.
