# Chapel Spending Book

A small chapel's spending book. The treasurer records each gift and the purposes that it allows. Trustees propose purchases, and see before they vote which gifts would pay, which unpaid purchases would move to make room, or exactly why there isn't enough. The treasurer records each purchase's bills and any refunds, and may choose the gift that a bill is paid first from. The trustees vote on an increase if a purchase overruns, and every member can see what became of each gift, read the minute book, and print the year's statement.

    ADMIN_EMAIL=you@example.com ADMIN_PASSWORD=a-long-password stet run

Open the address that it prints, and sign in. Under People, invite the others, and tick a treasurer and at least two trustees. `stet run` prints each invitation's link in place of mailing it. The overview lists what's left to set up. The server also starts with no settings, but then has nobody who can sign in.

NOTES.md has the rules, who may do what, and the questions that are still open.

## What it doesn't prevent
- **The minute book is the only check on the officers, and on who is named as benefiting.** None of those acts waits for a second person, so someone should read it. An admin can change the trustees during a vote, or appoint two addresses of their own. A treasurer can widen a gift's purposes. A treasurer or a proposer can name as benefiting those who would vote against.
- **Being named as benefiting doesn't follow a purchase that's proposed again.** A named trustee can withdraw their own proposal, propose it afresh with no names, and vote on it, unless a treasurer names them first.
- **A cheque can still be entered twice on purpose, or by someone who doesn't read.** A press is refused after a bill or a refund that the treasurer hadn't been shown, and the dialog lists those already recorded. References aren't compared.
- **A refund that's recorded by mistake can't be undone.** While the purchase is part paid, a further bill puts the figures right. Once it's Paid, that takes a new purchase.

## How sure each rule is
The proofs take Stet's store on trust, and say nothing of a call that panics, which gives an error and saves nothing. They end at the server's reply, so what the page makes of it is only tested.

**Proved for every change that the server can make** (src/state.stet, src/money_rules.stet and src/purchase_rules.stet). The store also checks each of these before it saves a change, and no change may skip its proof.
- No gift is used outside its purposes or beyond its amount, as a treasurer has last recorded them. What's set aside for an approved or part-paid purchase adds up to what's left to pay, to the penny, and no other purchase has anything set aside. Each bill's sources and each refund's shares add up to it.
- Counted up to any day, bills less refunds never exceed the amount of a gift that paid them, or what was approved for their purchase. An increase counts from the day that it was approved. That a bill isn't dated before the purchase's first approval is only tested.
- A refund is dated no earlier than its bill, returns only to that bill's gifts, and never more in all than each paid. That the last listed gift comes first is only tested. These first three are proved from rows that already keep them, so a new release tests all the saved rows as it starts, and that test is proved to miss nothing.
- No bill or refund ever changes, and nor do its gifts. Only a treasurer adds either, or closes a purchase. A bill is only added while its purchase is approved or part paid. A part-paid purchase is never withdrawn, and a Paid one only gains refunds.
- A bill is only paid from gifts that had arrived by its date, and a gift's date is never put later than a bill that it has paid. For a bill that's marked late or has a chosen gift, the search's choice among what the gifts held on its day is checked on every call. That such a bill is only refused when no sources would do is only tested.
- No bill, refund, closing or withdrawal leaves an approved or part-paid purchase short. A refund, a closing, a withdrawal, or a bill that's paid from what was set aside, always leaves enough. For a late bill, or one with a chosen gift, the search checks its plan for the bill and all that's still to pay on every call, and it's proved from that check that enough is left. The rearrangement that follows is the search's, and is checked as below.
- Only a trustee who isn't named as benefiting casts a vote, and only in their own name. Each name that the server is sent is saved, a name is never taken off, and amending a proposal clears its votes.
- A purchase is approved only if at least two different trustees are in favour, and they're more than half of those who may vote. Each is counted once, and only while they may vote. A trustee here is an account, and nothing stops an admin from holding two.
- An increase is decided by those same rules, and a purchase only gains the amount that was voted for. It has its purchase's purpose, and names everyone who was named on the purchase or on an earlier increase. It's only proposed while the purchase is approved or part paid and has no other open, and doesn't stay open once the purchase is Paid or withdrawn.
- When a proposal is approved, declined or withdrawn, the book records the time and who could vote. From then on those never change, and nor do its votes or who is named as benefiting. The count that's shown for it doesn't depend on who the trustees are today.
- A purpose is never renamed, and stays while a gift or a purchase names it. They only name purposes that are on the list.
- Nobody is given a name that another person has, whether by an invitation, a renaming or the settings. Two who already share one may keep it. That capitals and extra spaces make no difference is only tested, and names that merely look alike count as different.
- Only a treasurer changes gifts and purposes, and only an admin gives out offices. The minute book is only added to.

**Proved of recording a bill or a refund** (src/bills.stet and src/refunds.stet): it's saved with just the gifts and amounts that came with the press. It, or a closing, is only saved if the press came with the purchase's present count of bills and refunds. That the count goes up with each, that the dialog sends what it shows, and that a press succeeds if that still stands, is only tested.

**Proved of choosing a bill's gift** (src/bills.stet): the gifts on offer are just those that allow the purpose and have money unspent, each with that amount. A bill is only saved with a chosen gift if that gift is listed first, and pays the whole bill or all that was unspent of it. The search's answer is checked for that amount on every call. The order of the offer and of the remainder, the reason that's given for a refusal, and that a bill with no gift chosen is paid as it was before, are only tested.

**Proved of what a member is told, given a check that's made on every call.** The search (src/funding/) isn't proved. It checks its own answer, and gives an error if that fails. That it always finds an answer which passes is only tested. src/plans.stet says what "affordable" means.
- The proposal form, a purchase's page, the list and the overview call a purchase or an increase short just when no rearrangement of the unpaid ones covers it. The proof runs from the saved gifts and purchases to the reply.
- In a forecast, no rearrangement would be less short than it says, and the totals that explain a shortage add up to it. The gifts that it offers allow the purchase, and add up to its cost. For an increase, all this rests on the approved purchases' being covered, as above. Which lines it lists for a shortage, and its moves, are only tested.
- The most that a purpose could spend is worked out to the penny, and a warning names just those proposals that fit in one book and not in the next.

The last two are proved of the functions that work those figures out. That each screen hands them the right purpose, proposals and books is only tested.

**Proved of the note of who gave a gift** (src/privacy.stet): only a treasurer can open or write one, saving it changes nothing else, and it goes when its gift does. For anyone else, no reply or refusal of a query that's listed there depends on a note, or on whether there is one. That's every query but the admin's list of people. That list, the mutations' replies, and that only an admin sees email addresses are only tested, by playing scenes with and without the secret.

**Only tested:** that whatever is allowed gets saved, that a purchase or an increase with the votes and the money is approved, that narrower gifts are used first, the other figures and sentences on the screens, the statement, the other dates, what the minutes say and the names on them, and who may read the book.
- src/book.tests plays generated histories of gifts, votes, changes of trustees, bills with and without a chosen gift, refunds and increases over several years. After each event it compares the stages, tallies, sources, forecasts and every year's statement with the plain model in src/model.tests.
- Other tests break each of the store's rules on purpose, and cover stale screens, racing votes, names, bills and refunds, lost replies, a restart, and older books, with two people of one name or one payment to a purchase.
- test/twenty_years.py runs 1,200 gifts, 645 purchases, one more with 200 bills, 50 refunds and 50 increases, and a bill from some 300 gifts with one chosen, through the built server.

## The code
    stet test                                                   # needs Node 22.15 or later, and Chromium
    stet prove --thorough && stet test --thorough --scripts     # before a change lands
    stet accept                                                 # after a saved type changes

- src/ is the server. Start at state.stet and purchase.stet for the data, access.stet for who may do what, and book.stet for the money. Its longer lemmas are in src/proofs/.
- site/ is the page, with a file for each screen, and share/ is what both use.
- package.stet limits what the server and the page can reach.

The page uses Stet's look, data tables, dialogs, toasts, icons and avatars. Three parts were left. A gift's purposes and the trustees who would benefit are checkboxes and not a MultiSelect. There are few of each, those that aren't ticked should be seen too, and a MultiSelect leaves out a name that's typed but not picked. Purchases are narrowed by the table's Status filter and not by tabs, so that one search covers them all. "Pay first from" is a plain select and not a SearchableSelect, which goes by an option's label, since two gifts can have the same name and amount.

## Putting it online
Stet's pages are experimental. For a hosting service, run `stet release --verify --target x86_64-linux-gnu` and then `stet deploy docker`, which adds a Dockerfile and out/backup. Ship everything in out/, and give it these settings. `stet doc DEPLOY BACKUPS` has the rest.
- HOST=0.0.0.0 serves other machines, and PORT is 8080 by default. HOSTS lists the names that people call it by, separated by commas, such as notes.example.com or a router's nas.lan or nas.fritz.box. The server refuses any other, apart from an address or a local name such as localhost.
- STET_BEHIND_PROXY=https says that a proxy in front of it handles TLS. With no proxy, as on a local network, set it to `none`. Passwords and cookies then travel unencrypted.
- DATA is the folder that it saves in, which has to be on a disk that lasts. After the first start, set DATA_THERE=1, so that it won't start empty if that disk is missing. Back it up with `out/backup --from FOLDER --to NEW_FOLDER`, and never with cp.
- A book that was saved when a purchase took one payment is upgraded as it's read. The release that saved it can't start on it afterwards, so take a backup first.
- ADMIN_EMAIL and ADMIN_PASSWORD add an admin. Use an address that's yours, since its mail can reset the password. Any admin can demote or disable another. If no admin can sign in, a new address adds another, under a free name such as "Admin 2".
- SMTP is the mail relay's HOST:PORT, and SMTP_LOGIN is user:password@HOST if it needs a login. MAIL_FROM is the sender's address, and SITE_URL is where a mail's links lead. Nobody can be invited without these, or else SMTP=log, which prints each mail.
