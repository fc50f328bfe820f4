# Reviews
The owner has since dealt with gaps 1, 4, 5 and 11 to 14, as NOTES.md and README.md say. The others stay as they are, and so does a refunded gift's having to stay in the book.

## 9 January 2027, at bbee05f
**No bug was found.**

### What was tried
- 40 random histories of about 150 acts through the built server, with five purposes. Sources, balances, shortfalls and the statement's totals matched a separate calculation. Each history ended with six callers at once, a kill and a restart. Their bills were all dated today, so the code for late bills was only read.
- The payment dialog with lost and late replies, no network, odd amounts, another treasurer paying or withdrawing first, and, in Chromium, a chosen gift being reordered, narrowed and widened. A proposal's ticked beneficiaries survive a reload, Back and a closed tab.
- Visitors, members and trustees asking for what isn't theirs, odd names, purposes and years, and restarts with another ADMIN_EMAIL.
- Printing a statement of 1,303 gifts, which left none out. With 2,080 unspent gifts, 11 unpaid purchases and 8 proposals, every screen's query and every bill that was timed took under a second.

### For the owner to decide
Each was seen, and none breaks a written rule. Those that could hurt most are first.
1. **A gift that was given the wrong purposes can't be put right once it has paid a bill.** Change Roof appeal to any purpose, pay £200 of Toys (Children) from it, and refund all of that on the same day. Roof only is refused, with "it has to allow Children". With Roof or Children, the next Children purchase is set aside from it. Nor can it be removed, so a gift that was entered twice stays too.
2. **One treasurer can strike out the votes against.** Of five trustees, two vote against. The treasurer names both as benefiting, and the purchase is approved "with 2 in favour and 0 against". The votes and the namings are minuted.
3. **A named trustee can get their vote back.** Ann is named on her own proposal, withdraws it, proposes it again with no names, and votes for it.
4. **An invitation to the wrong address can't be stopped while its person is named as benefiting.** Remove is refused, and People has no Disable for someone who's only invited. Whoever has the link can join and read the book, until an admin notices and disables them.
5. **A closing isn't stopped by an increase that has just been approved.** The dialog says that it frees £3,500, and that the increase being voted on will be withdrawn. That £1,000 increase is then approved, and the first press frees £4,500 for good. The dialog's words do change, if the news reaches it before the press.
6. **A bill that's wrongly left as the last can't be followed by another.** The purchase stays Paid even if the bill is refunded in full, so the rest needs a new vote. "More is to come" starts unticked.
7. **The same cheque can be entered twice.** Two bills of £100, with one date and the reference 100231, were both saved.
8. **A bill that was paid before its vote can't be given its true date.** So an urgent repair in late August could fall in the wrong year's statement.
9. **Two purposes, or two people, can look the same.** "Running costs" with two spaces is accepted beside "Running costs", and a £10 purchase for it is called £10 short though the other has £100. "Ann" with a zero-width space is accepted beside "Ann".
10. **A removed gift's note of who gave it stays on the disk.** No screen shows it, but its text was still in the data folder after a restart.
11. **A chosen gift that can't pay its whole part is refused,** which is the open question in NOTES.md. In the ticket's chapel with Toys approved, £500 from Concert is refused, and £300 from Concert and then £200 is saved as two bills.

On a screen 1,280 pixels wide, the statement cuts a reference such as "Cheque 100231" to "Cheque 10…". It prints in full.

## 9 January 2027, a second review, at a49f37d
**No bug was found.** This one looked where the first didn't.

### What was tried
- **Late bills.** 60 random histories of 170 acts, with about 2,500 attempted bills dated anywhere from their approval to today, with and without a chosen gift, and with late refunds, increases and corrected gifts. What was refused, what each bill and refund drew on, and every year's statement matched a separate calculation. These ran on a copy whose calendar was sped up, with no other change.
- **Older books.** Eight that the releases at 71fe8fc and cfdf502 had saved. Their figures, sources and histories were the same after the upgrade, and they then took refunds, increases, bills and a restart. None had a bill dated before its gift.
- **A bill from 2,600 gifts,** refunded in full and paid again, in about a second at worst, and paging through all its 2,629 minutes. In Chromium, a bill from nearly 1,000 gifts, and its refund.
- **Accounts.** Replaced and withdrawn links, a disabled person's link and session, two admins demoting each other at once, Back after signing out, and a mail relay that's down.
- **The other forms.** A refund and a gift with lost replies, an increase's ticked names after a reload, two treasurers correcting one gift or one giver's note, and amending during a vote. Also the spreadsheet, sorting, printing bills and refunds, a phone's width, and a browser in another time zone.
- **The data folder.** A second server on it is refused. A log that has lost saved writes stops the start, and says so.

Backup and restore weren't tried, since `stet deploy docker` needs a tool that this toolchain lacks.

### For the owner to decide
Each was seen, and none breaks a written rule. They go on from the list above, and those that could hurt most are first.

12. **The order in which two cheques are entered can cost one of them its true date.** Concert is £100 for Music or Children, and Bequest is £100 for Music or Roof. Organ (Music) and Toys (Children), £100 each, are approved, and both cheques are written on 1 March. On the 2nd, £100 arrives for Children only. Organ's bill of 1 March is then paid from Concert, with no warning, and Toys' is refused: "Too little had arrived by then". If Toys is entered first, both are saved.
13. **Inviting a second person at one address replaces the first, who hasn't yet joined.** Invite John Pugh, make him a trustee and a treasurer, and invite Mary Pugh at the same address. The page says only that she has been emailed. John is gone from People, and Mary has both his offices. The minute calls it a change of name.
14. **A named trustee who gets a new account can vote.** An address can't be changed, so someone who changes theirs is disabled and invited again. Cy did that while named on Gutters, and the new account's vote approved it. In an older book, someone whose invitation was withdrawn after they were named can likewise join, and vote on that purchase's increase.
15. **The giver's wishes can be overwritten, and the old words aren't shown anywhere.** Change a gift's note, "For the organ only, in memory of Tom", and the minute says only "its notes have changed". The same goes for a proposal's reasons, and if its cost is amended too, the minute doesn't mention them.
16. **A giver's name that's put in a gift's title by mistake can't be taken back.** Rename "From Mrs Secret", and every member can still read that in the gift's history.
17. **Someone who isn't a trustee just then can't be named as benefiting.** A treasurer is told "They already have no vote on this", so has to remember to name them if they're appointed during the vote. And if an admin unticks and reticks a trustee while an increase is being typed, that trustee's tick is cleared with no notice.
18. **An invitation is said to have been emailed while the mail relay is down.** It's sent later, and only the server's log shows the failure.

If a purpose is removed while it's ticked in an open gift form, the gift is refused with "Flowrs isn't on the list of purposes", and there's no box to untick. A reload brings the form back without it.
