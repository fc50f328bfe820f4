// The brief's first rule: what it says, and the check that `State.invariants` makes of it. To a
// proof, amounts are in pence.
part proofs/money_rules

import time
import server/saved_state { Checks }
import ./balances
import ./purchase { amount_from, Bill, pence_from, Purchase, Refund, Source, total_pence }
import ./state { State }
import ./sums
import ./timeline { is_before, pence_before }

// No gift is used beyond its amount or outside its purposes, and every purchase is covered exactly.
pub spec fn is_sound(db: State) -> Bool {
  are_bills_sound(db)
    and (every gift_id: Text { drawn(db, gift_id) <= given(db, gift_id) })
    and every id: Text {
      if db.purchases.row(id) is some(purchase) { is_funded(db, purchase) }
    }
}

// The same, leaving out what's set aside for the approved purchases, which may be about to move.
// The bills and refunds keep to the gifts when they're counted up to any day.
pub spec fn are_bills_sound(db: State) -> Bool {
  (every gift_id: Text {
    every day: time.Date? { spent_before(db, gift_id, day) <= given(db, gift_id) }
  })
    and every id: Text {
      if db.purchases.row(id) is some(purchase) {
        do_bills_stand(db, purchase)
          and (purchase.stage.is_payable() or purchase.sources.is_empty())
      }
    }
}

pub spec fn is_funded(db: State, purchase: Purchase) -> Bool {
  is_covered(purchase) and every source in purchase.sources {
    may_pay_for(db, source.gift_id, purchase.proposal.purpose)
  }
}

// A bill's gifts stay in the book, and each allows its purpose until it has had back all it paid.
pub spec fn do_bills_stand(db: State, purchase: Purchase) -> Bool {
  do_bills_add_up(purchase) and every bill in purchase.bills {
    every gift_id: Text {
      (if bill.draws_on(gift_id) { db.gifts.row(gift_id) is not none })
        and if bill.pence_spent(gift_id, none) > 0 {
          may_pay_for(db, gift_id, purchase.proposal.purpose)
        }
    }
  }
}

// Counted up to any day, its bills less their refunds are no more than had been approved.
pub spec fn do_bills_add_up(purchase: Purchase) -> Bool {
  (purchase.bills.is_empty() or purchase.stage is :part_paid | :paid)
    and (every bill in purchase.bills { is_in_order(bill) })
    and every day: time.Date? { purchase.pence_paid(day) <= purchase.pence_approved(day) }
}

// A refund follows its bill, and gives no gift more in all than that gift paid.
pub spec fn is_in_order(bill: Bill) -> Bool {
  total_pence(bill.sources) == bill.payment.amount.units
    and (every it in bill.refunds {
      total_pence(it.shares) == it.repayment.amount.units
        and it.repayment.refunded_on >= bill.payment.paid_on
    })
    and every gift_id: Text {
      bill.refunds.sum(it => pence_from(it.shares, gift_id)) <= pence_from(bill.sources, gift_id)
    }
}

// A gift that isn't in the book has nothing to give.
pub spec fn given(db: State, gift_id: Text) -> Int {
  db.gifts.row(gift_id)?.details.amount.units else 0
}

pub spec fn drawn(db: State, gift_id: Text) -> Int {
  spent(db, gift_id) + db.purchases.entries().sum(((_, it)) => pence_from(it.sources, gift_id))
}

// The part of that which has been paid out, and hasn't come back.
pub spec fn spent(db: State, gift_id: Text) -> Int { spent_before(db, gift_id, none) }

pub spec fn spent_before(db: State, gift_id: Text, day: time.Date?) -> Int {
  db.purchases.entries().sum(((_, it)) => it.pence_spent(gift_id, day))
}

pub spec fn unspent(db: State, gift_id: Text) -> Int { given(db, gift_id) - spent(db, gift_id) }

pub spec fn may_pay_for(db: State, gift_id: Text, purpose: Text) -> Bool {
  db.gifts.row(gift_id) is some(gift) and gift.details.scope.allows(purpose)
}

spec fn is_covered(purchase: Purchase) -> Bool {
  total_pence(purchase.sources) == purchase.pence_due()
}

// A bill of this date would overdraw none of its gifts, then or since.
pub spec fn have_room_for(db: State, used: [Source], paid_on: time.Date) -> Bool {
  every gift_id: Text {
    every day: time.Date? {
      if is_before(paid_on, day) {
        spent_before(db, gift_id, day) + pence_from(used, gift_id) <= given(db, gift_id)
      }
    }
  }
}

pub proof fn a_new_book_is_sound() { claim is_sound(State {}) }

// Every mutation is proved to keep the rows sound (State.rules), so the first two guards are a
// second line of defence. They only read the rows that a change could have wronged.
pub inline fn check(before: State, after: State, edit checks: Checks) {
  covered = after.purchases.all_changes(before.purchases, (_, _, now) => {
    now is not some(purchase) or adds_up(purchase)
  })

  checks.guard_rule("a purchase's sources add up to what it costs", covered)

  // A gift can be wronged by a change to it, or to a purchase that draws on it.
  respected = after.gifts.all_changes(before.gifts, (id, _, _) => respects_gift(after, id))
    and after.purchases.all_changes(before.purchases, (_, _, now) => {
      now is not some(purchase) or purchase.gift_ids().all(id => respects_gift(after, id))
    })

  checks.guard_rule("no gift is used outside its purposes or beyond its amount", respected)
  check_start(before, after, edit checks)
  proved require if is_sound(before) and checks.have_passed() { is_sound(after) }
}

// Those proofs begin from sound rows, so a start tests them all. It has no rows before it.
fn check_start(before: State, after: State, edit checks: Checks) {
  claim if before.purchases.size() == 0 and checks.have_passed() { is_sound(after) }
  claim if checks.have_passed() { (old checks).have_passed() }

  checks.guard_rule(
    "the saved rows keep to the gifts",
    before.purchases.size() > 0 or are_all_sound(after),
  )
}

fn are_all_sound(db: State) -> Bool {
  claim result == is_sound(db)

  purchases = db.purchases.all().values()
  for purchase in purchases {
    if not adds_up(purchase) or not purchase.gift_ids().all(id => db.gifts.has(id)) { return false }
  }

  gift_ids = db.gifts.all().keys()
  for done, id in gift_ids {
    invariant every earlier in gift_ids[..done] { is_respected(db, earlier) }

    if not respects_gift(db, id) { return false }
  }

  prove every (_, it) in db.purchases.entries() {
    is_covered(it)
      and do_bills_add_up(it)
      and every id: Text { not it.draws_on(id) or db.gifts.row(id) is not none }
  }

  prove every id: Text { db.gifts.row(id) is none or is_respected(db, id) }
  prove every id: Text { db.gifts.row(id) is not none or drawn(db, id) == 0 }
  prove every (_, it) in db.purchases.entries() {
    every id: Text {
      if it.relies_on(id) { may_pay_for(db, id, it.proposal.purpose) }
    }
  }

  prove every (_, it) in db.purchases.entries() { do_bills_stand(db, it) and is_funded(db, it) }
  true
}

fn adds_up(purchase: Purchase) -> Bool {
  claim result == (is_covered(purchase) and do_bills_add_up(purchase))

  purchase.sources.sum(it => it.amount) == purchase.due()
    and (purchase.bills.is_empty() or purchase.stage is :part_paid | :paid)
    and purchase.bills.all(bill => bill_adds_up(bill))
    and purchase.room_from(none) >= 0
}

fn bill_adds_up(bill: Bill) -> Bool {
  claim result == is_in_order(bill)

  returned = bill.returned()
  bill.sources.sum(it => it.amount) == bill.payment.amount
    and bill.refunds.all(it => {
      it.shares.sum(share => share.amount) == it.repayment.amount
        and it.repayment.refunded_on >= bill.payment.paid_on
    })
    and returned.all(
      it => amount_from(returned, it.gift_id) <= amount_from(bill.sources, it.gift_id)
    )
}

// This goes by every purchase in the table, so it would notice one that the index missed.
spec fn is_respected(db: State, gift_id: Text) -> Bool {
  drawn(db, gift_id) <= given(db, gift_id)
    and (every day: time.Date? { spent_before(db, gift_id, day) <= given(db, gift_id) })
    and every (_, purchase) in db.purchases.entries() {
      (if purchase.draws_on(gift_id) { db.gifts.row(gift_id) is not none })
        and if purchase.relies_on(gift_id) { may_pay_for(db, gift_id, purchase.proposal.purpose) }
    }
}

fn respects_gift(db: State, id: Str) -> Bool {
  claim result == is_respected(db, id)

  users = db.purchases.all_with_key(it => it.gift, id).to_list()
  proof balances.users_are_all(db, users, id)
  gift = db.gifts.get(id)?.details else return users.is_empty()
  movements = balances.movements_of(users, id)
  set_aside = users.sum(((_, it)) => amount_from(it.sources, id))
  prove every day: time.Date? { pence_before(movements, day) == spent_before(db, id, day) }
  prove movements.sum(it => it.amount.units) == pence_before(movements, none)
  prove movements.sum(it => it.amount.units) + set_aside.units == drawn(db, id)
  users.all(((_, it)) => gift.scope.allows(it.proposal.purpose) or is_clear_of(it, id))
    and movements.sum(it => it.amount) + set_aside <= gift.amount
    and timeline.peak(movements) <= gift.amount
}

fn is_clear_of(purchase: Purchase, gift_id: Str) -> Bool {
  claim result == not purchase.relies_on(gift_id)

  amount_from(purchase.sources, gift_id) == 0
    and not purchase.bills.any(it => it.has_spent(gift_id))
}
