// Paying an approved purchase's bills, and closing it. A bill's sources are then fixed for good.
import calls { Seen }
import time
import server/backend { Tx, User }
import ../share/money { Amount, Pounds, pounds }
import ../share/proposal { Payment, Stage }
import ../share/wording { Remark }
import ./access
import ./bill_limits { approval_refusal }
import ./bill_sources { NewBill, why_too_early }
import ./book { Book, has_enough, open_proposals, paying_keeps_the_rest, paying_leaves_enough }
import ./calendar
import ./crowding
import ./forecast { Line }
import ./increases { follows_the_end }
import ./minutes
import ./money_rules {
  are_bills_sound, is_sound, may_pay_for, paying_keeps_the_bills, releasing_keeps_it_sound, unspent,
}
import ./purchase { Bill, Purchase, starts_with_gift }
import ./sources { are_shown_as, only_adds_minutes, only_moved_if_unpaid }
import ./state { State }
import ./unseen

// What `preview` showed the treasurer for the amount, the date and the gift that they chose to pay
// first from, if any. If it would now be paid otherwise, or the purchase has more `entries` than
// they saw, they're asked again. So they are for a last bill, if it has been `increased_by` more.
pub data ShownBill {
  id: Text,
  entries: Int,
  increased_by: Pounds = 0,
  first_gift: Text? = none,
  paid_from: List<Line>,
}

// The gifts that a bill may be paid first from, each with what's unspent of it, in the order that
// the book uses them.
export query gifts_on_offer(user: User, db: State, id: Text) -> List<Line> {
  claim if succeeds and db.purchases.row(id) is some(saved) {
    (every line in result { line.amount.units == unspent(db, line.id) }) and every gift_id: Text {
      (any line in result { line.id == gift_id })
        == (may_pay_for(db, gift_id, saved.proposal.purpose) and unspent(db, gift_id) != 0)
    }
  }

  purpose = access.purchase_to(db, user, id, :pay).proposal.purpose
  pots = Book.of(db).pots.filter(pot => pot.scope.allows(purpose))
  pots.map(pot => Line { id: pot.gift_id, title: pot.title, amount: pot.left })
}

// `squeezed` is the open proposals that could no longer be afforded, and by how much. `crowded_out`
// is the other purchases that one bill of this date could no longer finish, and what's left of
// each.
pub data Outlook { sources: List<Line>, squeezed: List<Line>, crowded_out: List<Line> }

pub type Preview = payable(Outlook) | refused(why: Text)

const too_little = "What had been given and approved by that date can't pay this."

export query preview(
  user: User,
  db: State,
  id: Text,
  amount: Amount,
  paid_on: time.Date,
  is_more_to_come: Bool,
  first_gift: Text?,
) -> Preview {
  purchase = access.purchase_to(db, user, id, :pay)

  // A date before the approval, or after today, is left for the press to refuse.
  if amount > purchase.room_from(paid_on) { return :refused(too_little) }
  book = Book.of(db)
  bill = NewBill {
    purchase_id: id,
    payment: Payment { amount, paid_on },
    is_more_to_come,
    first_gift,
  }

  (used, unpaid) = match bill_sources.find(db, book, purchase, bill) {
    :found(used, unpaid) => (used, unpaid)
    :bad_choice(why) => return :refused(why)
    :too_early => return :refused(too_little)
  }

  after = book.paying(used, unpaid)

  // A last bill withdraws its purchase's own increase.
  own = db.increases_of(id)
  proposals = open_proposals(db).filter(it => is_more_to_come or not own.has(it.purchase_id))
  squeezed = forecast.squeezed(book, after, proposals)
  crowded_out = crowding.crowded_out(db, book, after, id, paid_on)
  :payable(Outlook { sources: sources.lines(db, used), squeezed, crowded_out })
}

export mutation pay(
  user: User,
  edit db: State,
  edit tx: Tx,
  seen: Seen<ShownBill>,
  payment: Payment,
  is_more_to_come: Bool,
) {
  claim if succeeds and is_sound(old db) { is_sound(db) }

  // One cheque isn't entered twice.
  claim if succeeds {
    (old db).purchases.row(seen.value.id)?.entries() == seen.value.entries
  }

  // A last bill ends no increase that the treasurer hadn't been shown.
  claim if succeeds and not is_more_to_come {
    (old db).purchases.row(seen.value.id)?.increased_by() == seen.value.increased_by
  }

  // It's paid from just the gifts and amounts that the treasurer was shown.
  claim if succeeds {
    db.purchases.row(seen.value.id) is some(paid)
      and paid.stage == (if is_more_to_come { Stage.part_paid } else { Stage.paid })
      and paid.bills.last() is some(bill)
      and bill.payment == payment
      and are_shown_as(bill.sources, seen.value.paid_from)
  }

  // A chosen gift is listed first, and pays the whole bill or all that was unspent of it.
  claim if succeeds and seen.value.first_gift is some(gift_id) {
    db.purchases.row(seen.value.id) is some(paid)
      and paid.bills.last() is some(bill)
      and starts_with_gift(
        bill.sources,
        gift_id,
        min(payment.amount.units, unspent(old db, gift_id)),
      )
  }

  // The store's rules are proved from this account of all that it changes.
  claim if succeeds {
    (old db).holds(user.id, :treasurer)
      and (old db).purchases.row(seen.value.id) is some(was)
      and db.purchases.row(seen.value.id) is some(paid)
      and was.stage.is_payable()
      and payment.amount.units <= was.pence_due()
      and paid.bills.last() is some(bill)
      and identical(paid.bills, was.bills + [bill])
      and identical(paid, Purchase {
        ..was,
        stage: paid.stage,
        bills: paid.bills,
        sources: paid.sources,
      })
      and (every source in bill.sources { db.had_arrived(source.gift_id, by: payment.paid_on) })
      and (every other: Text {
        other == seen.value.id
          or if is_more_to_come {
            only_moved_if_unpaid(old db, db, other)
          } else {
            follows_the_end(old db, db, seen.value.id, other, tx.now)
          }
      })
      and db.purchases.has_same_origin((old db).purchases)
      and only_adds_minutes(old db, db, tx.user_id)
  }

  (id, first_gift) = (seen.value.id, seen.value.first_gift)
  purchase = access.purchase_to(db, user, id, :pay)
  unseen.check_entries(purchase, seen.value.entries)
  if not is_more_to_come { unseen.check_increases(purchase, seen.value.increased_by) }
  check_payment(purchase, payment, tx.now)

  before = Book.of(db)
  bill = NewBill { purchase_id: id, payment, is_more_to_come, first_gift }
  (used, unpaid) = match bill_sources.find(db, before, purchase, bill) {
    :found(used, unpaid) => (used, unpaid)
    :bad_choice(why) => fail calls.invalid(why, field: "first_gift")
    :too_early => fail calls.invalid(why_too_early(db, purchase, payment.paid_on), field: "paid_on")
  }

  gifts = sources.lines(db, used)
  seen.check_unchanged(ShownBill { ..seen.value, paid_from: gifts })

  spec start = db
  spec taken = used
  bills = purchase.bills + [Bill { payment, sources: used }]
  stage: Stage = if is_more_to_come { :part_paid } else { :paid }
  db.purchases.put(id, Purchase { ..purchase, stage, bills, sources: [] })

  title = purchase.proposal.title
  state = if is_more_to_come { "part paid" } else { "paid" }
  var text = "marked “{title}” as {state}, with {sources.describe(gifts)}."
  if first_gift is some(gift_id) {
    text += " The treasurer chose {before.title_of(gift_id)} to pay first."
  }

  freed = sources.lines(db, purchase.sources).filter(line => gifts.all(it => it.id != line.id))
  minutes.write(edit db, edit tx, text, sources.subjects(id, gifts + freed))
  prove if is_sound(start) { are_bills_sound(db) and has_enough(db) } by {
    paying_keeps_the_bills(start, db, id, Bill { payment, sources: taken })
    paying_keeps_the_rest(start, db, before, id, Bill { payment, sources: taken }, unpaid)
    paying_leaves_enough(start, db, before, taken, unpaid)
  }

  why = "now that “{title}” is {state}"
  sources.use_what_is_freed(edit db, edit tx, before, why)
  if not is_more_to_come { increases.withdraw_any_open(edit db, edit tx, id, why) }
}

pub data Closing { id: Text, entries: Int, increased_by: Pounds = 0 }

// For a part-paid purchase whose last bill turns out to have been paid already.
export mutation close(
  user: User,
  edit db: State,
  edit tx: Tx,
  seen: Seen<Closing>,
  reason: Remark,
) {
  claim if succeeds and is_sound(old db) { is_sound(db) }
  claim if succeeds {
    (old db).purchases.row(seen.value.id)?.entries() == seen.value.entries
      and (old db).purchases.row(seen.value.id)?.increased_by() == seen.value.increased_by
  }

  id = seen.value.id
  purchase = access.purchase_to(db, user, id, :close)
  unseen.check_entries(purchase, seen.value.entries)
  unseen.check_increases(purchase, seen.value.increased_by)
  before = Book.of(db)
  spec start = db
  db.purchases.put(id, Purchase { ..purchase, stage: :paid, sources: [] })
  proof releasing_keeps_it_sound(start, db, id)

  (title, freed) = (purchase.proposal.title, sources.lines(db, purchase.sources))
  text = "closed “{title}” with {pounds(purchase.due())} unspent: {reason}"
  minutes.write(edit db, edit tx, text, sources.subjects(id, freed))

  why = "now that “{title}” is closed"
  sources.use_what_is_freed(edit db, edit tx, before, why)
  increases.withdraw_any_open(edit db, edit tx, id, why)
}

fn check_payment(purchase: Purchase, payment: Payment, now: Moment) {
  claim if succeeds {
    payment.amount.units <= purchase.pence_due() and purchase.has_room_for(payment)
  }

  if payment.amount > purchase.due() {
    fail calls.invalid(
      "Only {pounds(purchase.due())} is left to pay. More needs an increase, which the trustees vote on.",
      field: "amount",
    )
  }

  if payment.paid_on > calendar.date_at(now) {
    fail calls.invalid("That date is still to come.", field: "paid_on")
  }

  if approval_refusal(purchase, payment.amount, payment.paid_on) is some(why) {
    fail calls.invalid(why, field: "paid_on")
  }
}
