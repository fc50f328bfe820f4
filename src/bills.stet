// Paying a bill for an approved purchase, which fixes that bill's sources for good.
import calls { Seen }
import time
import server/backend { Tx, User }
import ../share/money { Amount, Pounds, pounds }
import ../share/proposal { Payment, Stage }
import ../share/wording { Remark }
import ./access
import ./book {
  Book, Commitment, has_enough, is_book_of, open_proposals, own_share_leaves_enough,
  paying_leaves_enough,
}
import ./calendar
import ./forecast { Line }
import ./minutes
import ./money_rules { are_bills_sound, given, is_sound, may_pay_for, spent }
import ./purchase { Bill, pence_from, Purchase, Source, total_pence }
import ./sources { are_shown_as, only_adds_minutes, only_moved_if_unpaid }
import ./state { State }

// What `preview` showed the treasurer for the amount and the date. If it would now be paid
// otherwise, or the purchase has more `entries` than they saw, they're asked again.
pub data ShownBill { id: Text, entries: Int, paid_from: List<Line> }

pub const unseen_entry = "This purchase has changed since you looked. Check that its newest bill or refund isn't the one that you have."

// `squeezed` is the open proposals that could no longer be afforded, and by how much.
pub data Outlook { sources: List<Line>, squeezed: List<Line> }

// It's none if that much couldn't be paid on that date.
export query preview(
  user: User,
  db: State,
  id: Text,
  amount: Amount,
  paid_on: time.Date,
  is_more_to_come: Bool,
) -> Outlook? {
  purchase = access.purchase_to(db, user, id, :pay)
  book = Book.of(db)
  if amount > purchase.due() { return none }
  used = try sources_on(db, book, id, purchase, Payment { amount, paid_on }, is_more_to_come)
  after = book.paying(used, book.unpaid_after(id, amount, is_more_to_come))
  Outlook {
    sources: sources.lines(db, used),
    squeezed: forecast.squeezed(book, after, open_proposals(db)),
  }
}

export mutation pay(
  user: User,
  edit db: State,
  edit tx: Tx,
  seen: Seen<ShownBill>,
  payment: Payment,
  is_more_to_come: Bool,
) {
  claim if succeeds and is_sound(old db) { is_sound(db) }

  // It's paid from just the gifts and amounts that the treasurer was shown.
  claim if succeeds {
    db.purchases.row(seen.value.id) is some(paid)
      and paid.stage == (if is_more_to_come { Stage.part_paid } else { Stage.paid })
      and paid.bills.last() is some(bill)
      and bill.payment == payment
      and are_shown_as(bill.sources, seen.value.paid_from)
  }

  // The store's rules are proved from this account of all that it changes.
  claim if succeeds {
    (old db).holds(user.id, :treasurer)
      and (old db).purchases.row(seen.value.id) is some(was)
      and db.purchases.row(seen.value.id) is some(paid)
      and was.stage is :approved
      and payment.amount <= was.proposal.cost
      and paid.bills.last() is some(bill)
      and paid.bills == was.bills + [bill]
      and identical(paid, Purchase { ..was, stage: :paid, bills: paid.bills, sources: [] })
      and (every source in bill.sources { db.had_arrived(source.gift_id, by: payment.paid_on) })
      and (every other: Text {
        other == seen.value.id or only_moved_if_unpaid(old db, db, other)
      })
      and db.purchases.has_same_origin((old db).purchases)
      and only_adds_minutes(old db, db, tx.user_id)
  }

  id = seen.value.id
  purchase = access.purchase_to(db, user, id, :pay)
  seen.check_unchanged(ShownBill { ..seen.value, entries: purchase.entries() }, unseen_entry)
  check_payment(purchase, payment, tx.now)

  before = Book.of(db)
  used = sources_on(db, before, id, purchase, payment, is_more_to_come)
    else fail calls.invalid(too_early(db, purchase), field: "paid_on")

  gifts = sources.lines(db, used)
  seen.check_unchanged(ShownBill { ..seen.value, paid_from: gifts })

  spec start = db
  spec taken = used
  bills = purchase.bills + [Bill { payment, sources: used }]
  stage: Stage = if is_more_to_come { :part_paid } else { :paid }
  db.purchases.put(id, Purchase { ..purchase, stage, bills, sources: [] })

  title = purchase.proposal.title
  state = if is_more_to_come { "part paid" } else { "paid" }
  text = "marked “{title}” as {state}, with {sources.describe(gifts)}."
  freed = sources.lines(db, purchase.sources).filter(line => gifts.all(it => it.id != line.id))
  minutes.write(edit db, edit tx, text, sources.subjects(id, gifts + freed))
  prove if is_sound(start) { are_bills_sound(db) and has_enough(db) } by {
    paying_leaves_enough(
      start,
      db,
      before,
      taken,
      before.unpaid_after(id, payment.amount, is_more_to_come),
    )
  }

  sources.use_what_is_freed(edit db, edit tx, before, "now that “{title}” is {state}")
}

pub data Closing { id: Text, entries: Int }

// For a part-paid purchase whose last bill turns out to have been paid already.
export mutation close(
  user: User,
  edit db: State,
  edit tx: Tx,
  seen: Seen<Closing>,
  reason: Remark,
) {
  claim if succeeds and is_sound(old db) { is_sound(db) }

  id = seen.value.id
  purchase = access.purchase_to(db, user, id, :close)
  seen.check_unchanged(Closing { id, entries: purchase.entries() }, unseen_entry)
  before = Book.of(db)
  db.purchases.put(id, Purchase { ..purchase, stage: :paid, sources: [] })

  (title, freed) = (purchase.proposal.title, sources.lines(db, purchase.sources))
  text = "closed “{title}” with {pounds(purchase.due())} unspent: {reason}"
  minutes.write(edit db, edit tx, text, sources.subjects(id, freed))
  sources.use_what_is_freed(edit db, edit tx, before, "now that “{title}” is closed")
}

fn check_payment(purchase: Purchase, payment: Payment, now: Moment) {
  if payment.amount > purchase.due() {
    fail calls.invalid(
      "Only {pounds(purchase.due())} is left to pay. More needs an increase, which the trustees vote on.",
      field: "amount",
    )
  }

  if payment.paid_on > calendar.date_at(now) {
    fail calls.invalid("That date is still to come.", field: "paid_on")
  }

  if purchase.decision is some(decision) and payment.paid_on < calendar.date_at(decision.at) {
    fail calls.invalid("That's before the trustees approved it.", field: "paid_on")
  }
}

// A purchase can move to a new gift after its cheque is written and before it's marked as paid. Its
// bill then goes back to the gifts that had arrived by its date, if there's room in those.
fn sources_on(
  db: State,
  book: Book,
  id: Text,
  purchase: Purchase,
  payment: Payment,
  is_more_to_come: Bool,
) -> List<Source>? {
  proved require identical(db.purchases.row(id), some(purchase)) and purchase.stage.is_payable()
  proved require is_book_of(db, book)
  claim if result is some(used) {
    every source in used { db.had_arrived(source.gift_id, by: payment.paid_on) }
  }

  claim if result is some(used) and is_sound(db) and payment.amount <= purchase.due() {
    total_pence(used) == payment.amount.units
      and (every source in used { may_pay_for(db, source.gift_id, purchase.proposal.purpose) })
      and every gift_id: Text {
        spent(db, gift_id) + pence_from(used, gift_id) <= given(db, gift_id)
      }
  }

  claim if result is some(used) and is_sound(db) {
    book.leaves_enough(book.unpaid_after(id, payment.amount, is_more_to_come), used)
  }

  (amount, day) = (payment.amount, payment.paid_on)
  others = book.unpaid_after(id, amount, is_more_to_come)
  set_aside = first_part(purchase.sources, amount)
  prove if is_sound(db) { book.leaves_enough(others, set_aside) } by {
    own_share_leaves_enough(db, book, id, set_aside, others)
  }

  if set_aside.all(it => db.had_arrived(it.gift_id, by: day)) { return set_aside }
  most: List<Pounds> =
    book.pots.map(pot => if db.had_arrived(pot.gift_id, by: day) { pot.left } else { 0 })
  book.sources_among(most, Commitment { ..Commitment(id, purchase.proposal), cost: amount }, others)
}

fn too_early(db: State, purchase: Purchase) -> Text {
  gifts = purchase.sources.map(it => access.gift(db, it.gift_id))
  last = gifts.max_by(it => it.received_on) else panic("an approved purchase has sources")
  "Too little had arrived by then to pay this and cover the other purchases. “{last.title}” came on {last.received_on}."
}

// A bill that's less than is left to pay takes its first sources, so that the gifts with the most
// purposes get their money back.
fn first_part(set_aside: [Source], amount: Pounds) -> List<Source> {
  proved require amount > 0
  claim total_pence(result) == min(amount.units, total_pence(set_aside))
  claim every id: Text { pence_from(result, id) <= pence_from(set_aside, id) }

  var used = List<Source>(), wanted = amount
  for at, source in set_aside {
    invariant total_pence(used) == min(amount.units, total_pence(set_aside[..at]))
    invariant wanted.units == amount.units - total_pence(used)
    invariant every id: Text { pence_from(used, id) <= pence_from(set_aside[..at], id) }

    part = Amount.of(min(wanted, source.amount)) else break
    used.push(Source { ..source, amount: part })
    wanted -= part
  }

  used
}
