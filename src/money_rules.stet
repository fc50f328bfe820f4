// The brief's first rule: what it says, and the check that `State.invariants` makes of it. To a
// proof, amounts are in pence.
import server/saved_state { Checks }
import ./purchase { amount_from, pence_from, Purchase, total_pence }
import ./state { State }
import ./sums

// No gift is used beyond its amount or outside its purposes, and every purchase is covered exactly.
pub spec fn is_sound(db: State) -> Bool {
  (every gift_id: Text { drawn(db, gift_id) <= given(db, gift_id) }) and every id: Text {
    if db.purchases.row(id) is some(purchase) { is_funded(db, purchase) }
  }
}

// The same, leaving out what's set aside for the approved purchases, which may be about to move.
pub spec fn are_bills_sound(db: State) -> Bool {
  (every gift_id: Text { spent(db, gift_id) <= given(db, gift_id) }) and every id: Text {
    if db.purchases.row(id) is some(purchase) {
      do_bills_stand(db, purchase) and (purchase.stage.is_payable() or purchase.sources.is_empty())
    }
  }
}

pub spec fn is_funded(db: State, purchase: Purchase) -> Bool {
  do_bills_stand(db, purchase) and is_covered(purchase) and every source in purchase.sources {
    may_pay_for(db, source.gift_id, purchase.proposal.purpose)
  }
}

pub spec fn do_bills_stand(db: State, purchase: Purchase) -> Bool {
  do_bills_add_up(purchase) and every bill in purchase.bills {
    every source in bill.sources { may_pay_for(db, source.gift_id, purchase.proposal.purpose) }
  }
}

pub spec fn do_bills_add_up(purchase: Purchase) -> Bool {
  every bill in purchase.bills { total_pence(bill.sources) == bill.payment.amount.units }
}

// A gift that isn't in the book has nothing to give.
pub spec fn given(db: State, gift_id: Text) -> Int {
  db.gifts.row(gift_id)?.details.amount.units else 0
}

pub spec fn drawn(db: State, gift_id: Text) -> Int {
  db.purchases.entries().sum(((_, it)) => it.pence_spent(gift_id) + pence_from(it.sources, gift_id))
}

// The part of that which is fixed for good.
pub spec fn spent(db: State, gift_id: Text) -> Int {
  db.purchases.entries().sum(((_, it)) => it.pence_spent(gift_id))
}

pub spec fn may_pay_for(db: State, gift_id: Text, purpose: Text) -> Bool {
  db.gifts.row(gift_id) is some(gift) and gift.details.scope.allows(purpose)
}

spec fn is_covered(purchase: Purchase) -> Bool {
  total_pence(purchase.sources) == purchase.due().units
}

pub proof fn a_new_book_is_sound() { claim is_sound(State {}) }

// Every mutation is proved to keep the rows sound (State.rules), so the first two guards are a
// second line of defence. They only read the rows that a change could have wronged.
pub inline fn check(before: State, after: State, edit checks: Checks) {
  covered = after.purchases.all_changes(before.purchases, (_, _, now) => {
    now is not some(purchase) or adds_up(purchase)
  })

  checks.guard_rule("a purchase's sources add up to what it costs", covered)

  // A gift can be wronged by a change to it, or to a purchase that draws on it.
  respected = after.gifts.all_changes(before.gifts, (id, _, _) => respects_gift(after, id))
    and after.purchases.all_changes(before.purchases, (_, _, now) => {
      now is not some(purchase) or purchase.gift_ids().all(id => respects_gift(after, id))
    })

  checks.guard_rule("no gift is used outside its purposes or beyond its amount", respected)
  check_start(before, after, edit checks)
  proved require if is_sound(before) and checks.have_passed() { is_sound(after) }
}

// Those proofs begin from sound rows, so a start tests them all. It has no rows before it.
fn check_start(before: State, after: State, edit checks: Checks) {
  claim if before.purchases.size() == 0 and checks.have_passed() { is_sound(after) }
  claim if checks.have_passed() { (old checks).have_passed() }

  checks.guard_rule(
    "the saved rows keep to the gifts",
    before.purchases.size() > 0 or are_all_sound(after),
  )
}

fn are_all_sound(db: State) -> Bool {
  claim result == is_sound(db)

  purchases = db.purchases.all().values()
  for purchase in purchases {
    if not adds_up(purchase) or not purchase.gift_ids().all(id => db.gifts.has(id)) { return false }
  }

  gift_ids = db.gifts.all().keys()
  for done, id in gift_ids {
    invariant every earlier in gift_ids[..done] { is_respected(db, earlier) }

    if not respects_gift(db, id) { return false }
  }

  prove every (_, it) in db.purchases.entries() {
    is_covered(it)
      and do_bills_add_up(it)
      and every id: Text { not it.draws_on(id) or db.gifts.row(id) is not none }
  }

  prove every id: Text { db.gifts.row(id) is none or is_respected(db, id) }
  prove every id: Text { db.gifts.row(id) is not none or drawn(db, id) == 0 }
  true
}

fn adds_up(purchase: Purchase) -> Bool {
  claim result == (is_covered(purchase) and do_bills_add_up(purchase))

  purchase.sources.sum(it => it.amount) == purchase.due()
    and purchase.bills.all(bill => bill.sources.sum(it => it.amount) == bill.payment.amount)
}

// This goes by every purchase in the table, so it would notice one that the index missed.
spec fn is_respected(db: State, gift_id: Text) -> Bool {
  drawn(db, gift_id) <= given(db, gift_id) and every (_, purchase) in db.purchases.entries() {
    if purchase.draws_on(gift_id) { may_pay_for(db, gift_id, purchase.proposal.purpose) }
  }
}

fn respects_gift(db: State, id: Str) -> Bool {
  claim result == is_respected(db, id)

  users = db.purchases.all_with_key(it => it.gift, id).to_list()
  proof sums.equal(
    users,
    it => it.0,
    it => it.1.pence_spent(id) + pence_from(it.1.sources, id),
    db.purchases.entries(),
    it => it.0,
    it => it.1.pence_spent(id) + pence_from(it.1.sources, id),
  )
  gift = db.gifts.get(id)?.details else return users.is_empty()
  users.all(((_, it)) => gift.scope.allows(it.proposal.purpose))
    and users.sum(((_, it)) => it.spent_from(id) + amount_from(it.sources, id)) <= gift.amount
}
