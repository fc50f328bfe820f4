// Recording money that has come back from a bill, or a payment that was entered by mistake.
import calls { Seen }
import server/backend { Tx, User }
import ../share/money { Amount, pounds }
import ../share/proposal { Repayment }
import ./access
import ./book { Book }
import ./calendar
import ./forecast { Line }
import ./minutes
import ./money_rules { is_in_order, is_sound, refunding_keeps_it_sound }
import ./portions { first_part, without }
import ./purchase { Bill, pence_from, Purchase, Refund, Source, total_pence }
import ./sources { are_shown_as, only_adds_minutes, only_moved_if_unpaid }
import ./state { State }
import ./unseen

// What `preview` showed the treasurer. `bill` is its place among the purchase's bills.
pub data ShownRefund { id: Text, bill: Size, entries: Int, shares: List<Line> }

// It's none if that's more than the bill has left to refund.
export query preview(user: User, db: State, id: Text, bill: Size, amount: Amount) -> List<Line>? {
  purchase = access.purchase_to(db, user, id, :refund)
  sources.lines(db, try shares_of(bill_of(purchase, bill), amount))
}

export mutation record(
  user: User,
  edit db: State,
  edit tx: Tx,
  seen: Seen<ShownRefund>,
  repayment: Repayment,
) {
  claim if succeeds and is_sound(old db) { is_sound(db) }

  // The treasurer had seen every bill and refund, and it goes to just the gifts that were shown.
  claim if succeeds {
    (old db).purchases.row(seen.value.id)?.entries() == seen.value.entries
      and db.purchases.row(seen.value.id) is some(now)
      and now.bills.get(seen.value.bill) is some(bill)
      and bill.refunds.last() is some(refund)
      and refund.repayment == repayment
      and are_shown_as(refund.shares, seen.value.shares)
  }

  // The store's rules are proved from this account of all that it changes.
  claim if succeeds {
    (old db).holds(user.id, :treasurer)
      and (old db).purchases.row(seen.value.id) is some(was)
      and db.purchases.row(seen.value.id) is some(now)
      and was.stage is :part_paid | :paid
      and identical(now, Purchase { ..was, bills: now.bills, sources: now.sources })
      and (was.stage is :part_paid or identical(now.sources, was.sources))
      and now.bills.size == was.bills.size
      and (every number, bill in was.bills {
        identical(now.bills[number], Bill { ..bill, refunds: now.bills[number].refunds })
          and now.bills[number].refunds.size >= bill.refunds.size
          and identical(now.bills[number].refunds[..bill.refunds.size], bill.refunds)
      })
      and (every other: Text {
        other == seen.value.id or only_moved_if_unpaid(old db, db, other)
      })
      and db.purchases.has_same_origin((old db).purchases)
      and only_adds_minutes(old db, db, tx.user_id)
  }

  (id, number) = (seen.value.id, seen.value.bill)
  purchase = access.purchase_to(db, user, id, :refund)
  unseen.check_entries(purchase, seen.value.entries)
  bill = bill_of(purchase, number)
  check_date(bill, repayment, tx.now)
  shares = shares_of(bill, repayment.amount) else fail calls.invalid(
    "Only {pounds(bill.unrefunded())} of this bill is left to refund.",
    field: "amount",
  )

  gifts = sources.lines(db, shares)
  seen.check_unchanged(ShownRefund { ..seen.value, shares: gifts })

  before = Book.of(db)
  spec start = db
  refund = Refund { repayment, shares }
  db.purchases.put(id, purchase.with_refund(number, refund))
  proof if is_sound(start) { refunding_keeps_it_sound(start, db, id, number, refund) }

  title = purchase.proposal.title
  text = "recorded a refund of the bill of {bill.payment.paid_on} for “{title}”, which returns {sources.describe_return(gifts)}: {repayment.reason}"
  minutes.write(edit db, edit tx, text, sources.subjects(id, gifts))
  sources.use_what_is_freed(edit db, edit tx, before, "now that “{title}” has had a refund")
}

fn bill_of(purchase: Purchase, number: Size) -> Bill {
  purchase.bills.get(number) else fail calls.not_found("That bill isn't in the book.")
}

fn check_date(bill: Bill, repayment: Repayment, now: Moment) {
  if repayment.refunded_on > calendar.date_at(now) {
    fail calls.invalid("That date is still to come.", field: "refunded_on")
  }

  if repayment.refunded_on < bill.payment.paid_on {
    fail calls.invalid("That's before the bill was paid.", field: "refunded_on")
  }
}

// The last listed gift is repaid first, so one that the treasurer chose is repaid last.
fn shares_of(bill: Bill, amount: Amount) -> List<Source>? {
  claim (result is none) == (amount > bill.unrefunded())
  claim if result is some(shares) and is_in_order(bill) {
    total_pence(shares) == amount.units and every id: Text {
      bill.refunds.sum(it => pence_from(it.shares, id)) + pence_from(shares, id)
        <= pence_from(bill.sources, id)
    }
  }

  if amount > bill.unrefunded() { return none }
  first_part(without(bill.sources, bill.returned()).reversed(), amount)
}
