// How a saved purchase may change. `State.rules` holds every change to these. In each, `db` is as
// it was before the change, and `by` is who is making it.
import server/saved_state { Tx }
import ./calendar
import ./purchase { Bill, Decision, Increase, Purchase }
import ./state { State }

pub inline fn hold(before: State, after: State, edit tx: Tx) {
  (by, at) = (copy tx.user_id, tx.now)

  kept_proposers = tx.keeps_rule(
    "a purchase starts as a trustee's own proposal, and is never removed",
    after.purchases.all_changes(before.purchases, (_, was, now) => {
      now is some(saved) and (was is not none or is_fair_proposal(before, by, saved))
    }),
  )
  proved require kept_proposers

  kept_closed = tx.keeps_rule(
    "a purchase that's paid, declined or withdrawn never changes, except by a refund",
    all_edits(before, after, (was, now) => stays_closed(was, now)),
  )
  proved require kept_closed

  kept_bills = tx.keeps_rule(
    "a bill never changes, nor does a refund, and only a treasurer adds a refund",
    all_edits(before, after, (was, now) => keeps_bills(before, by, was, now)),
  )
  proved require kept_bills

  kept_beneficiaries = tx.keeps_rule(
    "only they or a treasurer can name someone later as benefiting, and they stay named",
    all_edits(before, after, (was, now) => keeps_beneficiaries(before, by, was, now)),
  )
  proved require kept_beneficiaries

  kept_votes = tx.keeps_rule(
    "a vote is a trustee's own, on the proposal as it stands, and never a beneficiary's",
    all_edits(before, after, (was, now) => keeps_votes(before, by, was, now)),
  )
  proved require kept_votes

  kept_proposals = tx.keeps_rule(
    "only its proposer amends a proposal, and only while it's open",
    all_edits(before, after, (was, now) => keeps_proposal(by, was, now)),
  )
  proved require kept_proposals

  kept_steps = tx.keeps_rule(
    "only the votes approve a purchase, and only a treasurer pays it, for no more than that",
    all_edits(before, after, (was, now) => is_fair_step(before, by, was, now)),
  )
  proved require kept_steps

  kept_decisions = tx.keeps_rule(
    "a decision records its time and its voters, and then stands with its votes",
    all_edits(before, after, (was, now) => keeps_decision(before, at, was, now)),
  )
  proved require kept_decisions

  kept_increases = tx.keeps_rule(
    "an increase is the only one open, and has its purchase's purpose and all who were named",
    after.purchases.all_changes(
      before.purchases,
      (id, old_row, new_row) => match (old_row, new_row) {
        (none, some(added)) => is_fair_increase(after, id, added)
        (some(was), some(now)) => keeps_increase(was, now)
        _ => true
      },
    ),
  )
  proved require kept_increases

  kept_approvals = tx.keeps_rule(
    "just what's voted for is added to a purchase, from the day that it's approved",
    after.purchases.all_changes(before.purchases, (id, old_row, new_row) => {
      (old_row, new_row) is not (some(was), some(now))
        or (is_added_if_granted(before, after, at, id, was, now)
          and is_granted_if_added(before, after, id, was, now))
    }),
  )
  proved require kept_approvals

  kept_open = tx.keeps_rule(
    "no increase stays open once its purchase is paid or withdrawn",
    after.purchases.all_changes(before.purchases, (id, old_row, new_row) => {
      (old_row, new_row) is not (some(was), some(now))
        or not was.stage.is_payable()
        or now.stage.is_payable()
        or after.increases_of(id).all((_, it) => it.stage is not :open)
    }),
  )
  proved require kept_open

  // An earlier release saved bills that break this, so it's only asked of a bill as it's paid and
  // of a gift whose date is put later.
  kept_dates = tx.keeps_rule(
    "a bill is only paid from gifts that had arrived by its date",
    all_edits(before, after, (was, now) => {
      new_bill(was, now) is not some(bill)
        or bill.sources.all(it => after.had_arrived(it.gift_id, bill.payment.paid_on))
    })
      and after.gifts.all_changes(before.gifts, (id, was, now) => {
        (was, now) is not (some(earlier), some(later))
          or later.details.received_on <= earlier.details.received_on
          or came_before_its_bills(after, id)
      }),
  )
  proved require kept_dates
}

fn came_before_its_bills(db: State, gift_id: Str) -> Bool {
  claim result == every id: Text {
    db.purchases.row(id) is not some(purchase) or every bill in purchase.bills {
      if bill.draws_on(gift_id) { db.had_arrived(gift_id, bill.payment.paid_on) }
    }
  }

  users = db.purchases.all_with_key(it => it.gift, gift_id).to_map()
  users.all((_, purchase) => purchase.bills.all(bill => came_in_time(db, gift_id, bill)))
}

fn came_in_time(db: State, gift_id: Str, bill: Bill) -> Bool {
  not bill.draws_on(gift_id) or db.had_arrived(gift_id, bill.payment.paid_on)
}

fn new_bill(was: Purchase, now: Purchase) -> Bill? {
  if now.bills.size == was.bills.size + 1 { now.bills[was.bills.size] } else { none }
}

// Tests each purchase that was edited.
inline fn all_edits(before: State, after: State, rule: fn(Purchase, Purchase) -> Bool) -> Bool {
  after.purchases.all_changes(before.purchases, (_, old_row, new_row) => {
    if (old_row, new_row) is (some(was), some(now)) { rule(was, now) } else { true }
  })
}

fn is_fair_proposal(db: State, by: Str, added: Purchase) -> Bool {
  db.holds(by, :trustee)
    and added.proposer_id == by
    and added.stage is :open
    and added.votes.size == 0
    and added.decision is none
    and added.bills.is_empty()
    and added.increases.is_empty()
}

fn keeps_beneficiaries(db: State, by: Str, was: Purchase, now: Purchase) -> Bool {
  was.beneficiaries.all(id => now.beneficiaries.has(id))
    and now.beneficiaries.all(
      id => was.beneficiaries.has(id) or id == by or db.holds(by, :treasurer)
    )
}

// A vote is only cast by its owner, while they may vote. It only goes if the proposal is amended or
// they're named as benefiting.
fn keeps_votes(db: State, by: Str, was: Purchase, now: Purchase) -> Bool {
  if now.proposal != was.proposal { return now.votes.size == 0 }
  may_cast = was.stage is :open and db.may_vote(by, now)
  now.votes.all((id, choice) => was.votes.get(id) == choice or (id == by and may_cast))
    and was.votes.all((id, _) => now.votes.has(id) or now.beneficiaries.has(id))
}

fn keeps_proposal(by: Str, was: Purchase, now: Purchase) -> Bool {
  now.proposer_id == was.proposer_id
    and (now.proposal == was.proposal
      or (by == was.proposer_id and was.stage is :open and now.stage is :open))
}

fn stays_closed(was: Purchase, now: Purchase) -> Bool {
  match was.stage {
    :open | :approved | :part_paid => true
    :paid => now == Purchase { ..was, bills: now.bills } and now.bills.size == was.bills.size
    :declined | :withdrawn | :granted => now == was
  }
}

fn keeps_bills(db: State, by: Str, was: Purchase, now: Purchase) -> Bool {
  if not 0 <= now.bills.size - was.bills.size <= 1 { return false }
  for number, bill in was.bills {
    if not only_gains_refunds(bill, now.bills[number]) { return false }
    if now.bills[number] != bill and not db.holds(by, :treasurer) { return false }
  }

  true
}

fn only_gains_refunds(was: Bill, now: Bill) -> Bool {
  now.payment == was.payment
    and now.sources == was.sources
    and now.refunds.size >= was.refunds.size
    and now.refunds[..was.refunds.size] == was.refunds
}

fn is_fair_step(db: State, by: Str, was: Purchase, now: Purchase) -> Bool {
  is_treasurer = db.holds(by, :treasurer)
  if now.bills.size != was.bills.size {
    return is_treasurer
      and was.stage.is_payable()
      and now.stage is :part_paid | :paid
      and now.spent() <= was.approved()
  }

  match (was.stage, now.stage) {
    (:open, :approved | :granted) => db.may_vote(by, now)
      and db.verdict(now) is :carried
      and (now.stage is :granted) == (now.increase_of is not none)
    (:open, :declined) => db.may_vote(by, now) and db.verdict(now) is :lost
    (:open, :withdrawn) => is_treasurer or by == was.proposer_id
    (:approved, :withdrawn) | (:part_paid, :paid) => is_treasurer
    (from, to) => from == to
  }
}

// The ballot of a closed vote is drawn from these three, and a bill's earliest date from the time.
fn keeps_decision(db: State, at: Moment, was: Purchase, now: Purchase) -> Bool {
  match (was.stage, now.stage) {
    (:open, :open) => now.decision == was.decision
    (:open, _) => now.decision == Decision { at, voters: db.voters(now) }
    _ => now.decision == was.decision
      and now.votes == was.votes
      and now.beneficiaries == was.beneficiaries
  }
}

// ## Increases

fn is_fair_increase(after: State, id: Str, added: Purchase) -> Bool {
  parent_id = added.increase_of else return true
  parent = after.purchases.get(parent_id) else return false
  parent.stage.is_payable()
    and added.proposal.purpose == parent.proposal.purpose
    and names_all(added, parent)
    and after.increases_of(parent_id).all((other_id, other) => {
      other_id == id or (other.stage is not :open and names_all(added, other))
    })
}

fn names_all(increase: Purchase, earlier: Purchase) -> Bool {
  earlier.beneficiaries.all(id => increase.beneficiaries.has(id))
}

fn keeps_increase(was: Purchase, now: Purchase) -> Bool {
  now.increase_of == was.increase_of
    and (was.increase_of is none or now.proposal.purpose == was.proposal.purpose)
}

// `was` and `now` are the increase.
fn is_added_if_granted(
  before: State,
  after: State,
  at: Moment,
  id: Str,
  was: Purchase,
  now: Purchase,
) -> Bool {
  if now.stage is not :granted or was.stage is :granted { return true }
  parent_id = now.increase_of else return false
  earlier = before.purchases.get(parent_id) else return false
  added = Increase { id, amount: now.proposal.cost, approved_on: calendar.date_at(at) }
  earlier.stage.is_payable()
    and after.purchases.get(parent_id) is some(later)
    and later.increases == earlier.increases + [added]
}

// `was` and `now` are the purchase.
fn is_granted_if_added(before: State, after: State, id: Str, was: Purchase, now: Purchase) -> Bool {
  if now.increases == was.increases { return true }
  added = now.increases.last() else return false
  before.purchases.get(added.id)?.stage == :open
    and after.purchases.get(added.id) is some(increase)
    and increase.stage is :granted
    and increase.increase_of == id
}
