// The brief's first rule: what it says, and the check that `State.invariants` makes of it. To a
// proof, amounts are in pence.
import server/saved_state { Checks }
import ./purchase { amount_from, pence_from, Purchase, total_pence }
import ./state { State }
import ./sums

// A gift that isn't in the book has nothing to give.
pub spec fn given(db: State, gift_id: Text) -> Int {
  db.gifts.row(gift_id)?.details.amount.units else 0
}

pub spec fn drawn(db: State, gift_id: Text) -> Int {
  db.purchases.entries().sum(((_, purchase)) => pence_from(purchase.sources, gift_id))
}

// The part of that which is fixed for good.
pub spec fn spent(db: State, gift_id: Text) -> Int {
  db.purchases.entries()
    .sum(((_, it)) => if it.stage is :paid { pence_from(it.sources, gift_id) } else { 0 })
}

pub spec fn may_pay_for(db: State, gift_id: Text, purpose: Text) -> Bool {
  db.gifts.row(gift_id) is some(gift) and gift.details.scope.allows(purpose)
}

spec fn is_covered(purchase: Purchase) -> Bool {
  total_pence(purchase.sources) == purchase.due().units
}

// This only reads the rows that a change could have wronged.
pub inline fn check(before: State, after: State, edit checks: Checks) {
  covered = after.purchases.all_changes(before.purchases, (_, _, now) => {
    now is not some(purchase) or adds_up(purchase)
  })

  checks.guard_rule("a purchase's sources add up to what it costs", covered)

  // A gift can be wronged by a change to it, or to a purchase that draws on it.
  respected = after.gifts.all_changes(before.gifts, (id, _, _) => respects_gift(after, id))
    and after.purchases.all_changes(before.purchases, (_, _, now) => {
      now is not some(purchase) or purchase.sources.all(it => respects_gift(after, it.gift_id))
    })

  checks.guard_rule("no gift is used outside its purposes or beyond its amount", respected)
}

fn adds_up(purchase: Purchase) -> Bool {
  claim result == is_covered(purchase)

  purchase.sources.sum(it => it.amount) == purchase.due()
}

// The claim goes by every purchase in the table, so it would notice one that the index missed.
fn respects_gift(db: State, id: Str) -> Bool {
  claim result
    == (drawn(db, id) <= given(db, id) and every (_, purchase) in db.purchases.entries() {
      if purchase.draws_on(id) { may_pay_for(db, id, purchase.proposal.purpose) }
    })

  users = db.purchases.all_with_key(it => it.gift, id).to_list()
  proof sums.equal(
    users,
    it => it.0,
    it => pence_from(it.1.sources, id),
    db.purchases.entries(),
    it => it.0,
    it => pence_from(it.1.sources, id),
  )
  gift = db.gifts.get(id)?.details else return users.is_empty()
  users.all(((_, it)) => gift.scope.allows(it.proposal.purpose))
    and users.sum(((_, it)) => amount_from(it.sources, id)) <= gift.amount
}
