# Reviews

## 9 January 2027, at bbee05f
**No bug was found.**

### What was tried
- 40 random histories of about 150 acts through the built server, with five purposes. Sources, balances, shortfalls and the statement's totals matched a separate calculation. Each history ended with six callers at once, a kill and a restart. Their bills were all dated today, so the code for late bills was only read.
- The payment dialog with lost and late replies, no network, odd amounts, another treasurer paying or withdrawing first, and, in Chromium, a chosen gift being reordered, narrowed and widened. A proposal's ticked beneficiaries survive a reload, Back and a closed tab.
- Visitors, members and trustees asking for what isn't theirs, odd names, purposes and years, and restarts with another ADMIN_EMAIL.
- Printing a statement of 1,303 gifts, which left none out. With 2,080 unspent gifts, 11 unpaid purchases and 8 proposals, every screen's query and every bill that was timed took under a second.

### For the owner to decide
Each was seen, and none breaks a written rule. Those that could hurt most are first.
1. **A gift that was given the wrong purposes can't be put right once it has paid a bill.** Change Roof appeal to any purpose, pay £200 of Toys (Children) from it, and refund all of that on the same day. Roof only is refused, with "it has to allow Children". With Roof or Children, the next Children purchase is set aside from it. Nor can it be removed, so a gift that was entered twice stays too.
2. **One treasurer can strike out the votes against.** Of five trustees, two vote against. The treasurer names both as benefiting, and the purchase is approved "with 2 in favour and 0 against". The votes and the namings are minuted.
3. **A named trustee can get their vote back.** Ann is named on her own proposal, withdraws it, proposes it again with no names, and votes for it.
4. **An invitation to the wrong address can't be stopped while its person is named as benefiting.** Remove is refused, and People has no Disable for someone who's only invited. Whoever has the link can join and read the book, until an admin notices and disables them.
5. **A closing isn't stopped by an increase that has just been approved.** The dialog says that it frees £3,500, and that the increase being voted on will be withdrawn. That £1,000 increase is then approved, and the first press frees £4,500 for good. The dialog's words do change, if the news reaches it before the press.
6. **A bill that's wrongly left as the last can't be followed by another.** The purchase stays Paid even if the bill is refunded in full, so the rest needs a new vote. "More is to come" starts unticked.
7. **The same cheque can be entered twice.** Two bills of £100, with one date and the reference 100231, were both saved.
8. **A bill that was paid before its vote can't be given its true date.** So an urgent repair in late August could fall in the wrong year's statement.
9. **Two purposes, or two people, can look the same.** "Running costs" with two spaces is accepted beside "Running costs", and a £10 purchase for it is called £10 short though the other has £100. "Ann" with a zero-width space is accepted beside "Ann".
10. **A removed gift's note of who gave it stays on the disk.** No screen shows it, but its text was still in the data folder after a restart.
11. **A chosen gift that can't pay its whole part is refused,** which is the open question in NOTES.md. In the ticket's chapel with Toys approved, £500 from Concert is refused, and £300 from Concert and then £200 is saved as two bills.

On a screen 1,280 pixels wide, the statement cuts a reference such as "Cheque 100231" to "Cheque 10…". It prints in full.
