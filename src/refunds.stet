// Recording money that has come back from a bill, or a payment that was entered by mistake.
import calls { Seen }
import server/backend { Tx, User }
import ../share/money { Amount, pounds }
import ../share/proposal { Repayment }
import ./access
import ./bills { unseen_entry }
import ./book { Book }
import ./calendar
import ./forecast { Line }
import ./minutes
import ./money_rules { is_sound }
import ./portions { first_part, without }
import ./purchase { Bill, Purchase, Refund, Source }
import ./sources
import ./state { State }

// What `preview` showed the treasurer. `bill` is its place among the purchase's bills.
pub data ShownRefund { id: Text, bill: Size, entries: Int, shares: List<Line> }

// It's none if that's more than the bill has left to refund.
export query preview(user: User, db: State, id: Text, bill: Size, amount: Amount) -> List<Line>? {
  purchase = access.purchase_to(db, user, id, :refund)
  sources.lines(db, try shares_of(bill_of(purchase, bill), amount))
}

export mutation record(
  user: User,
  edit db: State,
  edit tx: Tx,
  seen: Seen<ShownRefund>,
  repayment: Repayment,
) {
  claim if succeeds and is_sound(old db) { is_sound(db) }

  (id, number) = (seen.value.id, seen.value.bill)
  purchase = access.purchase_to(db, user, id, :refund)
  seen.check_unchanged(ShownRefund { ..seen.value, entries: purchase.entries() }, unseen_entry)
  bill = bill_of(purchase, number)
  check_date(bill, repayment, tx.now)
  shares = shares_of(bill, repayment.amount) else fail calls.invalid(
    "Only {pounds(bill.unrefunded())} of this bill is left to refund.",
    field: "amount",
  )

  gifts = sources.lines(db, shares)
  seen.check_unchanged(ShownRefund { ..seen.value, shares: gifts })

  before = Book.of(db)
  db.purchases.put(id, with_refund(purchase, number, Refund { repayment, shares }))

  title = purchase.proposal.title
  text = "recorded a refund of the bill of {bill.payment.paid_on} for “{title}”, which returns {sources.describe_return(gifts)}: {repayment.reason}"
  minutes.write(edit db, edit tx, text, sources.subjects(id, gifts))
  sources.use_what_is_freed(edit db, edit tx, before, "now that “{title}” has had a refund")
}

fn bill_of(purchase: Purchase, number: Size) -> Bill {
  purchase.bills.get(number) else fail calls.not_found("That bill isn't in the book.")
}

fn check_date(bill: Bill, repayment: Repayment, now: Moment) {
  if repayment.refunded_on > calendar.date_at(now) {
    fail calls.invalid("That date is still to come.", field: "refunded_on")
  }

  if repayment.refunded_on < bill.payment.paid_on {
    fail calls.invalid("That's before the bill was paid.", field: "refunded_on")
  }
}

// The last listed gift is repaid first. It's the one with the most purposes.
fn shares_of(bill: Bill, amount: Amount) -> List<Source>? {
  if amount > bill.unrefunded() { return none }
  first_part(without(bill.sources, bill.returned()).reversed(), amount)
}

// While it's part paid, what comes back stays set aside for it.
fn with_refund(purchase: Purchase, number: Size, refund: Refund) -> Purchase {
  proved require number < purchase.bills.size

  var refunded = copy purchase
  if purchase.stage is :part_paid { refunded.sources += refund.shares }
  refunded.bills[number].refunds.push(refund)
  refunded
}
