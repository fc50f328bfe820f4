// A purchase as it's saved, with its proposal, its votes, its increases, and its bills and refunds.
import time
import server/store
import ../share/money { Amount, Pounds }
import ../share/proposal { Choice, Payment, Proposal, Repayment, Stage }
import ../share/tally { Tally }
import ./minute { Subject }
import ./timeline { is_before, Movement, pence_before, takes_in }

pub data Source { gift_id: Text, amount: Amount }

pub spec fn total_pence(sources: [Source]) -> Int { sources.sum(it => it.amount.units) }

pub spec fn pence_from(sources: [Source], gift_id: Str) -> Int {
  claim result >= 0
  claim (result > 0) == any source in sources { source.gift_id == gift_id }

  sources.sum(it => if it.gift_id == gift_id { it.amount.units } else { 0 })
}

// This gift is listed first, and pays just this much in all.
pub spec fn starts_with_gift(sources: [Source], gift_id: Str, pence: Int) -> Bool {
  sources.size > 0 and sources[0].gift_id == gift_id and pence_from(sources, gift_id) == pence
}

pub fn amount_from(sources: [Source], gift_id: Str) -> Pounds {
  claim result.units == pence_from(sources, gift_id)

  sources.filter(it => it.gift_id == gift_id).sum(it => it.amount)
}

// How a vote closed, even if that was by a withdrawal. `voters` is who could vote at the time, so
// that the result still adds up after trustees change.
pub data Decision { at: Moment, voters: List<Text> }

pub data Refund { repayment: Repayment, shares: List<Source> }

// Its refunds are in the order that they were recorded.
pub data Bill { payment: Payment, sources: List<Source>, refunds: List<Refund> = [] }

pub fn Bill.refunded(self) -> Pounds {
  claim result.units == @refunds.sum(it => it.repayment.amount.units)

  @refunds.sum(it => it.repayment.amount)
}

// The most that could still come back.
pub fn Bill.unrefunded(self) -> Pounds { @payment.amount - @refunded() }

// What has gone back to the gifts. One may be named several times.
pub fn Bill.returned(self) -> List<Source> {
  claim total_pence(result) == @refunds.sum(it => total_pence(it.shares))
  claim every id: Text {
    pence_from(result, id) == @refunds.sum(it => pence_from(it.shares, id))
  }

  @refunds.flat_map(it => it.shares)
}

// What it took from a gift on this day, or with a negative amount, what a refund gave back.
pub data Flow { gift_id: Text, on: time.Date, amount: Pounds }

pub fn Bill.flows(self) -> List<Flow> {
  claim every id: Text {
    every day: time.Date? { pence_flowed(result, id, day) == @pence_spent(id, day) }
  }

  var flows =
    @sources.map(it => Flow { gift_id: it.gift_id, on: @payment.paid_on, amount: it.amount })
  for at, refund in @refunds {
    invariant every id: Text {
      every day: time.Date? {
        pence_flowed(flows, id, day)
          == pence_dated(@sources, @payment.paid_on, id, day)
            - @refunds[..at].sum(it => pence_dated(it.shares, it.repayment.refunded_on, id, day))
      }
    }

    flows.append(refund.flows())
  }

  flows
}

fn Refund.flows(self) -> List<Flow> {
  claim every id: Text {
    every day: time.Date? {
      pence_flowed(result, id, day) == -pence_dated(@shares, @repayment.refunded_on, id, day)
    }
  }

  @shares.map(it => Flow { gift_id: it.gift_id, on: @repayment.refunded_on, amount: -it.amount })
}

pub spec fn pence_flowed(flows: [Flow], gift_id: Str, before: time.Date?) -> Int {
  flows.sum(it => if it.gift_id == gift_id and is_before(it.on, before) {
    it.amount.units
  } else {
    0
  })
}

// What it took from a gift, less what has gone back, counting only what's dated before this day.
pub spec fn Bill.pence_spent(self, gift_id: Str, before: time.Date?) -> Int {
  claim result == 0 or @draws_on(gift_id)

  pence_dated(@sources, @payment.paid_on, gift_id, before)
    - @refunds.sum(it => pence_dated(it.shares, it.repayment.refunded_on, gift_id, before))
}

spec fn pence_dated(shares: [Source], on: time.Date, gift_id: Str, before: time.Date?) -> Int {
  if is_before(on, before) { pence_from(shares, gift_id) } else { 0 }
}

// The same, for all its gifts together.
pub spec fn Bill.pence_paid(self, before: time.Date?) -> Int {
  (if is_before(@payment.paid_on, before) { @payment.amount.units } else { 0 })
    - @refunds.sum(it => if is_before(it.repayment.refunded_on, before) {
      it.repayment.amount.units
    } else {
      0
    })
}

fn Bill.movements(self) -> List<Movement> {
  claim every day: time.Date? { pence_before(result, day) == @pence_paid(day) }

  [Movement { on: @payment.paid_on, amount: @payment.amount }]
    + @refunds.map(it => Movement { on: it.repayment.refunded_on, amount: -it.repayment.amount })
}

pub fn Bill.draws_on(self, gift_id: Str) -> Bool {
  claim result
    == (pence_from(@sources, gift_id) > 0
      or any it in @refunds { pence_from(it.shares, gift_id) > 0 })

  @sources.any(it => it.gift_id == gift_id)
    or @refunds.any(refund => refund.shares.any(it => it.gift_id == gift_id))
}

// Whether a gift has paid some of it, and not had that back.
pub fn Bill.has_spent(self, gift_id: Str) -> Bool {
  claim result == (@pence_spent(gift_id, none) > 0)

  amount_from(@sources, gift_id) > amount_from(@returned(), gift_id)
}

// An increase that the trustees have approved. `id` is that of its own proposal.
pub data Increase { id: Text, amount: Amount, approved_on: time.Date }

// A proposal to increase a purchase is saved as one of these too, and is decided in the same way.
// In a list of sources, the gift with the fewest purposes is first, after any that the treasurer
// chose for a bill.
pub data Purchase {
  proposal: Proposal,
  proposer_id: Text,
  proposed_at: Moment,
  beneficiaries: List<Text> = [],    // account ids
  votes: Map<Text, Choice> = Map(),  // by account id
  stage: Stage = :open,
  decision: Decision? = none,
  bills: List<Bill> = [],      // in the order that they were recorded
  sources: List<Source> = [],  // what's set aside for what's left to pay
  increases: List<Increase> = [],
  increase_of: Text? = none,  // the id of the purchase that it would add to
} where beneficiaries.all(id => not votes.has(id))

pub Purchase is store.Row {
  version = 2

  fn upgrade(take old: PurchaseV1) -> Purchase {
    Purchase {
      proposal: old.proposal,
      proposer_id: old.proposer_id,
      proposed_at: old.proposed_at,
      beneficiaries: old.beneficiaries,
      votes: old.votes,
      stage: old.stage,
      decision: old.decision,
      bills: if old.payment is some(payment) {
        [Bill { payment, sources: old.sources }]
      } else {
        []
      },
      sources: if old.payment is none { old.sources } else { [] },
    }
  }
}

// As it was saved when a purchase took one payment, which then had its sources.
pub data PurchaseV1 {
  proposal: Proposal,
  proposer_id: Text,
  proposed_at: Moment,
  beneficiaries: List<Text> = [],
  votes: Map<Text, Choice> = Map(),
  stage: Stage = :open,
  decision: Decision? = none,
  payment: Payment? = none,
  sources: List<Source> = [],
} where beneficiaries.all(id => not votes.has(id))

pub PurchaseV1 is store.Row

pub fn Purchase.title(self) -> Text {
  if @increase_of is none { @proposal.title } else { "Increase to {@proposal.title}" }
}

// A minute about an increase is in its purchase's history too.
pub fn Purchase.subjects(self, id: Str) -> List<Subject> {
  if @increase_of is some(parent) { [:purchase(id), :purchase(parent)] } else { [:purchase(id)] }
}

// What was proposed, with any increases that have been approved. Until its own vote is carried,
// that's only what is asked for.
pub fn Purchase.approved(self) -> Pounds {
  claim result.units == @pence_approved(none)

  @proposal.cost + @increases.sum(it => it.amount)
}

// Increases are only ever added, so this tells whether someone has seen them all.
pub fn Purchase.increased_by(self) -> Pounds {
  claim result.units == @pence_approved(none) - @proposal.cost.units

  @increases.sum(it => it.amount)
}

pub spec fn Purchase.pence_approved(self, before: time.Date?) -> Int {
  @proposal.cost.units
    + @increases.sum(it => if is_before(it.approved_on, before) { it.amount.units } else { 0 })
}

pub fn Purchase.paid(self) -> Pounds {
  claim result.units == @bills.sum(it => it.payment.amount.units)

  @bills.sum(it => it.payment.amount)
}

pub fn Purchase.refunded(self) -> Pounds { @bills.sum(it => it.refunded()) }

// Its bills, less their refunds.
pub fn Purchase.spent(self) -> Pounds {
  claim result.units == @pence_paid(none)

  @paid() - @refunded()
}

pub spec fn Purchase.pence_paid(self, before: time.Date?) -> Int {
  @bills.sum(it => it.pence_paid(before))
}

// What's left to pay, which its sources have to add up to.
pub fn Purchase.due(self) -> Pounds {
  claim result.units == @pence_due()

  if @stage.is_payable() { @approved() - @spent() } else { 0 }
}

pub spec fn Purchase.pence_due(self) -> Int {
  if @stage is :approved | :part_paid { @pence_approved(none) - @pence_paid(none) } else { 0 }
}

// The least that has been left of what's approved, on this day or since. A bill of that date can
// be for no more. With no day, it's the least on any.
pub fn Purchase.room_from(self, from: time.Date?) -> Pounds {
  claim every day: time.Date? {
    if takes_in(day, from) { @pence_paid(day) + result.units <= @pence_approved(day) }
  }

  claim any day: time.Date? {
    takes_in(day, from) and @pence_paid(day) + result.units == @pence_approved(day)
  }

  movements = @movements()
  prove every day: time.Date? {
    @proposal.cost.units - pence_before(movements, day) == @pence_approved(day) - @pence_paid(day)
  }

  @proposal.cost - timeline.peak(movements, from)
}

// Its bills take the total up, and its refunds and increases take it down.
fn Purchase.movements(self) -> List<Movement> {
  claim every day: time.Date? {
    pence_before(result, day) == @pence_paid(day) - @pence_approved(day) + @proposal.cost.units
  }

  var movements = @increases.map(it => Movement { on: it.approved_on, amount: -it.amount })
  for at, bill in @bills {
    invariant every day: time.Date? {
      pence_before(movements, day)
        == @bills[..at].sum(it => it.pence_paid(day)) - @pence_approved(day) + @proposal.cost.units
    }

    movements.append(bill.movements())
  }

  movements
}

pub spec fn Purchase.has_room_for(self, payment: Payment) -> Bool {
  every day: time.Date? {
    if is_before(payment.paid_on, day) {
      @pence_paid(day) + payment.amount.units <= @pence_approved(day)
    }
  }
}

// Bills and refunds are only ever added, so this tells whether someone has seen them all.
pub fn Purchase.entries(self) -> Int { @bills.sum(it => 1 + it.refunds.size) }

pub spec fn Purchase.pence_spent(self, gift_id: Str, before: time.Date?) -> Int {
  claim result == 0 or any bill in @bills { bill.draws_on(gift_id) }

  @bills.sum(it => it.pence_spent(gift_id, before))
}

pub fn Purchase.flows(self) -> List<Flow> {
  claim every id: Text {
    every day: time.Date? { pence_flowed(result, id, day) == @pence_spent(id, day) }
  }

  var flows = List<Flow>()
  for at, bill in @bills {
    invariant every id: Text {
      every day: time.Date? {
        pence_flowed(flows, id, day) == @bills[..at].sum(it => it.pence_spent(id, day))
      }
    }

    flows.append(bill.flows())
  }

  flows
}

pub spec fn Purchase.draws_on(self, gift_id: Str) -> Bool {
  pence_from(@sources, gift_id) > 0 or any bill in @bills { bill.draws_on(gift_id) }
}

// Whether some of a gift is set aside for it or is still spent on it, and so has to allow it.
pub spec fn Purchase.relies_on(self, gift_id: Str) -> Bool {
  pence_from(@sources, gift_id) > 0 or any bill in @bills { bill.pence_spent(gift_id, none) > 0 }
}

// The gifts that it draws on.
pub fn Purchase.gift_ids(self) -> List<Text> {
  claim every id: Text { result.has(id) == @draws_on(id) }

  var ids = Set.of(@sources.map(it => it.gift_id))
  for at, bill in @bills {
    invariant every id: Text {
      ids.has(id) == (pence_from(@sources, id) > 0 or any it in @bills[..at] { it.draws_on(id) })
    }

    shares = bill.sources + bill.returned()
    prove every id: Text { (pence_from(shares, id) > 0) == bill.draws_on(id) }
    spec earlier = ids
    for done, share in shares {
      invariant every id: Text {
        ids.has(id) == (earlier.has(id) or pence_from(shares[..done], id) > 0)
      }

      ids.add(share.gift_id)
    }
  }

  ids.keys()
}

// While it's part paid, what comes back stays set aside for it.
pub fn Purchase.with_refund(self, number: Size, refund: Refund) -> Purchase {
  proved require number < @bills.size

  var bills = copy @bills
  bills[number].refunds.push(refund)
  Purchase {
    ..self,
    bills,
    sources: if @stage is :part_paid { @sources + refund.shares } else { @sources },
  }
}

// The purchase with one more person named as benefiting, and without any vote of theirs.
pub fn Purchase.benefiting(self, person_id: Text) -> Purchase {
  var votes = copy @votes
  _ = votes.swap_remove(person_id)
  Purchase { ..self, beneficiaries: @beneficiaries + [person_id], votes }
}

pub fn Purchase.tally(self, voters: [Text]) -> Tally {
  claim result.voters == voters.size
  claim result.in_favour == voters.count(id => @votes.has(id) and @votes[id] is :in_favour)
  claim result.against == voters.count(id => @votes.has(id) and @votes[id] is :against)

  Tally {
    voters: voters.size,
    in_favour: voters.count(id => @votes.get(id) is some(:in_favour)),
    against: voters.count(id => @votes.get(id) is some(:against)),
  }
}

pub data PurchaseIndexes {
  stage: store.Index<Text>,
  gift: store.Index<Text>,
  increased: store.Index<Text>,
}

pub PurchaseIndexes is store.Indexes<Text, Purchase> {
  fn add_keys(edit self, _id: Text, purchase: Purchase) {
    claim every key: Text {
      @stage.has(key) == ((old @stage).has(key) or key == purchase.stage.name)
    }

    claim every key: Text {
      @gift.has(key) == ((old @gift).has(key) or purchase.draws_on(key))
    }

    claim every key: Text {
      @increased.has(key) == ((old @increased).has(key) or purchase.increase_of == key)
    }

    if purchase.increase_of is some(parent) { @increased.add(parent) }
    @stage.add(purchase.stage.name)
    for gift_id in purchase.gift_ids() { @gift.add(gift_id) }
  }
}
