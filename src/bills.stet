// Paying a bill for an approved purchase, which fixes that bill's sources for good.
import calls { Seen }
import time
import server/backend { Tx, User }
import ../share/money { Amount, Pounds, pounds }
import ../share/proposal { Payment, Stage }
import ../share/wording { listing, Remark }
import ./access
import ./book {
  Book, Commitment, has_enough, is_book_of, open_proposals, own_share_leaves_enough,
  paying_keeps_the_rest, paying_leaves_enough,
}
import ./balances
import ./calendar
import ./crowding
import ./forecast { Line }
import ./increases { follows_the_end, unseen_increase }
import ./minutes
import ./money_rules {
  are_bills_sound, given, have_room_for, paying_keeps_the_bills, releasing_keeps_it_sound, is_sound,
  may_pay_for, spent, spent_before,
}
import ./portions { first_part }
import ./purchase { amount_from, Bill, pence_from, Purchase, Source, starts_with_gift, total_pence }
import ./sources { are_shown_as, only_adds_minutes, only_moved_if_unpaid }
import ./state { State }
import ./timeline { is_before }

// What `preview` showed the treasurer for the amount, the date and the gift that they chose to pay
// first from, if any. If it would now be paid otherwise, or the purchase has more `entries` than
// they saw, they're asked again. So they are for a last bill, if it has been `increased_by` more.
pub data ShownBill {
  id: Text,
  entries: Int,
  increased_by: Pounds = 0,
  first_gift: Text? = none,
  paid_from: List<Line>,
}

pub const unseen_entry = "This purchase has changed since you looked. Check that its newest bill or refund isn't the one that you have."

// The gifts that a bill may be paid first from, each with what's unspent of it, in the order that
// the book uses them.
export query gifts_on_offer(user: User, db: State, id: Text) -> List<Line> {
  claim if succeeds and db.purchases.row(id) is some(saved) {
    (every line in result { line.amount.units == unspent(db, line.id) }) and every gift_id: Text {
      (any line in result { line.id == gift_id })
        == (may_pay_for(db, gift_id, saved.proposal.purpose) and unspent(db, gift_id) != 0)
    }
  }

  purpose = access.purchase_to(db, user, id, :pay).proposal.purpose
  pots = Book.of(db).pots.filter(pot => pot.scope.allows(purpose))
  pots.map(pot => Line { id: pot.gift_id, title: pot.title, amount: pot.left })
}

spec fn unspent(db: State, gift_id: Text) -> Int { given(db, gift_id) - spent(db, gift_id) }

// `squeezed` is the open proposals that could no longer be afforded, and by how much. `crowded_out`
// is the other purchases that one bill of this date could no longer finish, and what's left of
// each.
pub data Outlook { sources: List<Line>, squeezed: List<Line>, crowded_out: List<Line> }

pub type Preview = payable(Outlook) | refused(why: Text)

const too_little = "What had been given and approved by that date can't pay this."

export query preview(
  user: User,
  db: State,
  id: Text,
  amount: Amount,
  paid_on: time.Date,
  is_more_to_come: Bool,
  first_gift: Text?,
) -> Preview {
  purchase = access.purchase_to(db, user, id, :pay)
  book = Book.of(db)
  if amount > purchase.room_from(paid_on) { return :refused(too_little) }
  others = book.unpaid_after(id, amount, is_more_to_come)
  payment = Payment { amount, paid_on }
  used = sources_on(db, book, id, purchase, payment, others, first_gift)
    else return :refused(objection(db, book, purchase, payment, others, first_gift) else too_little)

  after = book.paying(used, others)

  // A last bill withdraws its purchase's own increase.
  own = db.increases_of(id)
  proposals = open_proposals(db).filter(it => is_more_to_come or not own.has(it.purchase_id))
  squeezed = forecast.squeezed(book, after, proposals)
  crowded_out = crowding.crowded_out(db, book, after, id, paid_on)
  :payable(Outlook { sources: sources.lines(db, used), squeezed, crowded_out })
}

export mutation pay(
  user: User,
  edit db: State,
  edit tx: Tx,
  seen: Seen<ShownBill>,
  payment: Payment,
  is_more_to_come: Bool,
) {
  claim if succeeds and is_sound(old db) { is_sound(db) }

  // One cheque isn't entered twice.
  claim if succeeds {
    (old db).purchases.row(seen.value.id)?.entries() == seen.value.entries
  }

  // A last bill ends no increase that the treasurer hadn't been shown.
  claim if succeeds and not is_more_to_come {
    (old db).purchases.row(seen.value.id)?.increased_by() == seen.value.increased_by
  }

  // It's paid from just the gifts and amounts that the treasurer was shown.
  claim if succeeds {
    db.purchases.row(seen.value.id) is some(paid)
      and paid.stage == (if is_more_to_come { Stage.part_paid } else { Stage.paid })
      and paid.bills.last() is some(bill)
      and bill.payment == payment
      and are_shown_as(bill.sources, seen.value.paid_from)
  }

  // A chosen gift is listed first, and pays the whole bill or all that was unspent of it.
  claim if succeeds and seen.value.first_gift is some(gift_id) {
    db.purchases.row(seen.value.id) is some(paid)
      and paid.bills.last() is some(bill)
      and starts_with_gift(
        bill.sources,
        gift_id,
        min(payment.amount.units, unspent(old db, gift_id)),
      )
  }

  // The store's rules are proved from this account of all that it changes.
  claim if succeeds {
    (old db).holds(user.id, :treasurer)
      and (old db).purchases.row(seen.value.id) is some(was)
      and db.purchases.row(seen.value.id) is some(paid)
      and was.stage.is_payable()
      and payment.amount.units <= was.pence_due()
      and paid.bills.last() is some(bill)
      and identical(paid.bills, was.bills + [bill])
      and identical(paid, Purchase {
        ..was,
        stage: paid.stage,
        bills: paid.bills,
        sources: paid.sources,
      })
      and (every source in bill.sources { db.had_arrived(source.gift_id, by: payment.paid_on) })
      and (every other: Text {
        other == seen.value.id
          or if is_more_to_come {
            only_moved_if_unpaid(old db, db, other)
          } else {
            follows_the_end(old db, db, seen.value.id, other, tx.now)
          }
      })
      and db.purchases.has_same_origin((old db).purchases)
      and only_adds_minutes(old db, db, tx.user_id)
  }

  (id, first_gift) = (seen.value.id, seen.value.first_gift)
  purchase = access.purchase_to(db, user, id, :pay)
  seen.check_unchanged(ShownBill { ..seen.value, entries: purchase.entries() }, unseen_entry)
  if not is_more_to_come {
    seen.check_unchanged(
      ShownBill { ..seen.value, increased_by: purchase.increased_by() },
      unseen_increase,
    )
  }

  check_payment(purchase, payment, tx.now)

  before = Book.of(db)
  others = before.unpaid_after(id, payment.amount, is_more_to_come)
  used = sources_on(db, before, id, purchase, payment, others, first_gift) else {
    if objection(db, before, purchase, payment, others, first_gift) is some(why) {
      fail calls.invalid(why, field: "first_gift")
    }

    fail calls.invalid(too_early(db, purchase, payment.paid_on), field: "paid_on")
  }

  gifts = sources.lines(db, used)
  seen.check_unchanged(ShownBill { ..seen.value, paid_from: gifts })

  spec start = db
  spec taken = used
  bills = purchase.bills + [Bill { payment, sources: used }]
  stage: Stage = if is_more_to_come { :part_paid } else { :paid }
  db.purchases.put(id, Purchase { ..purchase, stage, bills, sources: [] })

  title = purchase.proposal.title
  state = if is_more_to_come { "part paid" } else { "paid" }
  var text = "marked “{title}” as {state}, with {sources.describe(gifts)}."
  if first_gift is some(gift_id) {
    text += " The treasurer chose {before.title_of(gift_id)} to pay first."
  }

  freed = sources.lines(db, purchase.sources).filter(line => gifts.all(it => it.id != line.id))
  minutes.write(edit db, edit tx, text, sources.subjects(id, gifts + freed))
  prove if is_sound(start) { are_bills_sound(db) and has_enough(db) } by {
    paying_keeps_the_bills(start, db, id, Bill { payment, sources: taken })
    paying_keeps_the_rest(start, db, before, id, Bill { payment, sources: taken }, others)
    paying_leaves_enough(start, db, before, taken, others)
  }

  why = "now that “{title}” is {state}"
  sources.use_what_is_freed(edit db, edit tx, before, why)
  if not is_more_to_come { increases.withdraw_any_open(edit db, edit tx, id, why) }
}

pub data Closing { id: Text, entries: Int, increased_by: Pounds = 0 }

// For a part-paid purchase whose last bill turns out to have been paid already.
export mutation close(
  user: User,
  edit db: State,
  edit tx: Tx,
  seen: Seen<Closing>,
  reason: Remark,
) {
  claim if succeeds and is_sound(old db) { is_sound(db) }
  claim if succeeds {
    (old db).purchases.row(seen.value.id)?.entries() == seen.value.entries
      and (old db).purchases.row(seen.value.id)?.increased_by() == seen.value.increased_by
  }

  id = seen.value.id
  purchase = access.purchase_to(db, user, id, :close)
  seen.check_unchanged(Closing { ..seen.value, entries: purchase.entries() }, unseen_entry)
  seen.check_unchanged(
    Closing { ..seen.value, increased_by: purchase.increased_by() },
    unseen_increase,
  )
  before = Book.of(db)
  spec start = db
  db.purchases.put(id, Purchase { ..purchase, stage: :paid, sources: [] })
  proof releasing_keeps_it_sound(start, db, id)

  (title, freed) = (purchase.proposal.title, sources.lines(db, purchase.sources))
  text = "closed “{title}” with {pounds(purchase.due())} unspent: {reason}"
  minutes.write(edit db, edit tx, text, sources.subjects(id, freed))

  why = "now that “{title}” is closed"
  sources.use_what_is_freed(edit db, edit tx, before, why)
  increases.withdraw_any_open(edit db, edit tx, id, why)
}

fn check_payment(purchase: Purchase, payment: Payment, now: Moment) {
  claim if succeeds {
    payment.amount.units <= purchase.pence_due() and purchase.has_room_for(payment)
  }

  if payment.amount > purchase.due() {
    fail calls.invalid(
      "Only {pounds(purchase.due())} is left to pay. More needs an increase, which the trustees vote on.",
      field: "amount",
    )
  }

  if payment.paid_on > calendar.date_at(now) {
    fail calls.invalid("That date is still to come.", field: "paid_on")
  }

  if purchase.decision is some(decision) and payment.paid_on < calendar.date_at(decision.at) {
    fail calls.invalid("That's before the trustees approved it.", field: "paid_on")
  }

  room = purchase.room_from(payment.paid_on)
  if payment.amount > room {
    fail calls.invalid(
      "A bill of that date can be for {pounds(room)} at most. It can't rely on a later refund or increase.",
      field: "paid_on",
    )
  }
}

// A purchase can move to a new gift, or to refunded money, after its cheque is written and before
// it's marked as paid. Its bill then goes back to what the gifts held on its date, if there's room.
// With a `first_gift`, what was set aside makes no difference.
fn sources_on(
  db: State,
  book: Book,
  id: Text,
  purchase: Purchase,
  payment: Payment,
  others: [Commitment],
  first_gift: Text?,
) -> List<Source>? {
  proved require identical(db.purchases.row(id), some(purchase)) and purchase.stage.is_payable()
  proved require is_book_of(db, book) and any is_more_to_come: Bool {
    book.is_left_after(id, payment.amount.units, is_more_to_come, others)
  }

  claim if result is some(used) {
    every source in used { db.had_arrived(source.gift_id, by: payment.paid_on) }
  }

  claim if result is some(used) and is_sound(db) and payment.amount.units <= purchase.pence_due() {
    total_pence(used) == payment.amount.units
      and (every source in used { may_pay_for(db, source.gift_id, purchase.proposal.purpose) })
      and have_room_for(db, used, payment.paid_on)
      and book.leaves_enough(others, used)
  }

  claim if result is some(used) and first_gift is some(gift_id) {
    starts_with_gift(used, gift_id, min(payment.amount.units, unspent(db, gift_id)))
  }

  (amount, day) = (payment.amount, payment.paid_on)

  // A smaller bill takes the first sources, so that the gifts with the most purposes are kept.
  set_aside = first_part(purchase.sources, amount)
  prove if is_sound(db) and amount.units <= purchase.pence_due() {
    book.leaves_enough(others, set_aside)
  } by {
    own_share_leaves_enough(
      db,
      book,
      id,
      set_aside,
      book.is_left_after(id, amount.units, true, others),
      others,
    )
  }

  if first_gift is none
      and set_aside.all(it => amount_from(set_aside, it.gift_id) <= room_in(db, it.gift_id, day)) {
    return set_aside
  }

  most = book.pots.map(pot => room_in(db, pot.gift_id, day))
  bill = Commitment { ..Commitment(id, purchase.proposal), cost: amount }
  book.sources_among(most, bill, others, first_gift)
}

// The most that a bill of this date can take from a gift, without overdrawing it then or since.
fn room_in(db: State, gift_id: Text, date: time.Date) -> Pounds {
  claim result <= 0 or db.had_arrived(gift_id, by: date)
  claim result <= 0 or every day: time.Date? {
    if is_before(date, day) {
      spent_before(db, gift_id, day) + result.units <= given(db, gift_id)
    }
  }

  gift = db.gifts.get(gift_id)?.details else panic("a source or a pot is one of the gifts")
  if gift.received_on > date { 0 } else { gift.amount - balances.most_paid_out(db, gift_id, date) }
}

// Why the chosen gift can't pay its part of a bill. It's none if the choice isn't at fault.
fn objection(
  db: State,
  book: Book,
  purchase: Purchase,
  payment: Payment,
  others: [Commitment],
  first_gift: Text?,
) -> Text? {
  gift_id = try first_gift
  gift = db.gifts.get(gift_id)?.details else return "The gift that you chose isn't in the book."
  (title, purpose) = (gift.title, purchase.proposal.purpose)
  if not gift.scope.allows(purpose) { return "“{title}” doesn't allow {purpose}." }
  pot = book.pots.first_where(it => it.gift_id == gift_id)
    else return "All of “{title}” has been spent."

  if gift.received_on > payment.paid_on {
    return "“{title}” came on {gift.received_on}, so it can't pay a bill of an earlier date."
  }

  (part, room) = (min(payment.amount, pot.left), room_in(db, gift_id, payment.paid_on))
  if part > room {
    return "“{title}” has only {pounds(room)} for a bill of that date. The rest of it was refunded later."
  }

  after = book.paying([Source { gift_id, amount: part }], others)
  if after.shortfall() == 0 { return none }
  rivals = others.filter(it => it.cost > 0 and after.tight.has(it.purpose))
  titles = listing(rivals.map(it => "“{it.title}”"), "and")
  "Paying {pounds(part)} from “{title}” would leave the chapel {pounds(after.shortfall())} short of what's approved for {titles}."
}

fn too_early(db: State, purchase: Purchase, day: time.Date) -> Text {
  gifts = purchase.sources.map(it => access.gift(db, it.gift_id))
  last = gifts.max_by(it => it.received_on) else panic("what's left to pay has sources")
  why = if last.received_on > day {
    "“{last.title}” came on {last.received_on}."
  } else {
    "Some of what's set aside was only refunded later."
  }

  "Too little had arrived by then to pay this and cover the other purchases. {why}"
}
