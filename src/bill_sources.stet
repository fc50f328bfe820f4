// Finding the gifts that would pay a bill, or why there are none. Nothing here saves anything.
import time
import ../share/money { pounds }
import ../share/proposal { Payment }
import ../share/wording { listing }
import ./access
import ./bill_limits { room_in }
import ./book { Book, Commitment, is_book_of, own_share_leaves_enough }
import ./money_rules { have_room_for, is_sound, may_pay_for, unspent }
import ./portions { first_part }
import ./purchase { amount_from, Purchase, Source, starts_with_gift, total_pence }
import ./state { State }

// A bill as the treasurer has entered it. `first_gift` is the one that they chose to pay first.
pub data NewBill { purchase_id: Text, payment: Payment, is_more_to_come: Bool, first_gift: Text? }

// `unpaid` is what the bill would leave to pay, of its own purchase and of the others.
pub type Finding =
  | found(used: List<Source>, unpaid: List<Commitment>)
  | bad_choice(why: Text)
  | too_early

pub fn find(db: State, book: Book, purchase: Purchase, bill: NewBill) -> Finding {
  proved require identical(db.purchases.row(bill.purchase_id), some(purchase))
    and purchase.stage.is_payable()
  proved require is_book_of(db, book)

  spec pence = bill.payment.amount.units
  claim if result is :found(used, unpaid) {
    book.is_left_after(bill.purchase_id, pence, bill.is_more_to_come, unpaid)
      and every source in used { db.had_arrived(source.gift_id, by: bill.payment.paid_on) }
  }

  claim if result is :found(used, unpaid) and is_sound(db) and pence <= purchase.pence_due() {
    total_pence(used) == pence
      and (every source in used { may_pay_for(db, source.gift_id, purchase.proposal.purpose) })
      and have_room_for(db, used, bill.payment.paid_on)
      and book.leaves_enough(unpaid, used)
  }

  claim if result is :found(used, _) and bill.first_gift is some(gift_id) {
    starts_with_gift(used, gift_id, min(pence, unspent(db, gift_id)))
  }

  (id, amount, day) = (bill.purchase_id, bill.payment.amount, bill.payment.paid_on)
  unpaid = book.unpaid_after(id, amount, bill.is_more_to_come)

  // A smaller bill takes the first sources, so that the gifts with the most purposes are kept.
  set_aside = first_part(purchase.sources, amount)
  prove if is_sound(db) and pence <= purchase.pence_due() {
    book.leaves_enough(unpaid, set_aside)
  } by {
    own_share_leaves_enough(db, book, id, set_aside, bill.is_more_to_come, unpaid)
  }

  if bill.first_gift is none
      and set_aside.all(it => amount_from(set_aside, it.gift_id) <= room_in(db, it.gift_id, day)) {
    return :found(set_aside, unpaid)
  }

  // A purchase can move to a new gift, or to refunded money, after its cheque is written and before
  // it's marked as paid. Its bill then goes back to what the gifts held on its date, if there's
  // room. With a chosen gift, what was set aside makes no difference.
  most = book.pots.map(pot => room_in(db, pot.gift_id, day))
  wanted = Commitment { ..Commitment(id, purchase.proposal), due: amount }
  if book.sources_among(most, wanted, unpaid, bill.first_gift) is some(used) {
    return :found(used, unpaid)
  }

  :bad_choice(objection(db, book, purchase, bill, unpaid) else return :too_early)
}

// Why the chosen gift can't pay its part of a bill. It's none if the choice isn't at fault.
fn objection(
  db: State,
  book: Book,
  purchase: Purchase,
  bill: NewBill,
  unpaid: [Commitment],
) -> Text? {
  (gift_id, payment) = (try bill.first_gift, bill.payment)
  gift = db.gifts.get(gift_id)?.details else return "The gift that you chose isn't in the book."
  (title, purpose) = (gift.title, purchase.proposal.purpose)
  if not gift.scope.allows(purpose) { return "“{title}” doesn't allow {purpose}." }
  pot = book.pots.first_where(it => it.gift_id == gift_id)
    else return "All of “{title}” has been spent."

  if gift.received_on > payment.paid_on {
    return "“{title}” came on {gift.received_on}, so it can't pay a bill of an earlier date."
  }

  (part, room) = (min(payment.amount, pot.left), room_in(db, gift_id, payment.paid_on))
  if part > room {
    return "“{title}” has only {pounds(room)} for a bill of that date. The rest of it was refunded later."
  }

  after = book.paying([Source { gift_id, amount: part }], unpaid)
  if after.shortfall() == 0 { return none }
  rivals = unpaid.filter(it => it.due > 0 and after.tight.has(it.purpose))
  titles = listing(rivals.map(it => "“{it.title}”"), "and")
  "Paying {pounds(part)} from “{title}” would leave the chapel {pounds(after.shortfall())} short of what's approved for {titles}."
}

pub fn why_too_early(db: State, purchase: Purchase, day: time.Date) -> Text {
  gifts = purchase.sources.map(it => access.gift(db, it.gift_id))
  last = gifts.max_by(it => it.received_on) else panic("what's left to pay has sources")
  why = if last.received_on > day {
    "“{last.title}” came on {last.received_on}."
  } else {
    "Some of what's set aside was only refunded later."
  }

  "Too little had arrived by then to pay this and cover the other purchases. {why}"
}
