// A purchase as it's saved, from its proposal to its payment.
import server/store
import ../share/money { Amount, Pounds }
import ../share/proposal { Choice, Payment, Proposal, Stage }
import ../share/tally { Tally }

pub data Source { gift_id: Text, amount: Amount }

pub spec fn total_pence(sources: [Source]) -> Int { sources.sum(it => it.amount.units) }

pub spec fn pence_from(sources: [Source], gift_id: Str) -> Int {
  claim result >= 0
  claim (result > 0) == any source in sources { source.gift_id == gift_id }

  sources.sum(it => if it.gift_id == gift_id { it.amount.units } else { 0 })
}

pub fn amount_from(sources: [Source], gift_id: Str) -> Pounds {
  claim result.units == pence_from(sources, gift_id)

  sources.filter(it => it.gift_id == gift_id).sum(it => it.amount)
}

// How a vote closed, even if that was by a withdrawal. `voters` is who could vote at the time, so
// that the result still adds up after trustees change.
pub data Decision { at: Moment, voters: List<Text> }

pub data Bill { payment: Payment, sources: List<Source> }

pub spec fn Bill.draws_on(self, gift_id: Str) -> Bool {
  any source in @sources { source.gift_id == gift_id }
}

// In a list of sources, the gift with the fewest purposes is first.
pub data Purchase {
  proposal: Proposal,
  proposer_id: Text,
  proposed_at: Moment,
  beneficiaries: List<Text> = [],    // account ids
  votes: Map<Text, Choice> = Map(),  // by account id
  stage: Stage = :open,
  decision: Decision? = none,
  bills: List<Bill> = [],      // in the order that they were recorded
  sources: List<Source> = [],  // what's set aside for what's left to pay
} where beneficiaries.all(id => not votes.has(id))

pub Purchase is store.Row {
  version = 2

  fn upgrade(take old: PurchaseV1) -> Purchase {
    Purchase {
      proposal: old.proposal,
      proposer_id: old.proposer_id,
      proposed_at: old.proposed_at,
      beneficiaries: old.beneficiaries,
      votes: old.votes,
      stage: old.stage,
      decision: old.decision,
      bills: if old.payment is some(payment) {
        [Bill { payment, sources: old.sources }]
      } else {
        []
      },
      sources: if old.payment is none { old.sources } else { [] },
    }
  }
}

// As it was saved when a purchase took one payment, which then had its sources.
pub data PurchaseV1 {
  proposal: Proposal,
  proposer_id: Text,
  proposed_at: Moment,
  beneficiaries: List<Text> = [],
  votes: Map<Text, Choice> = Map(),
  stage: Stage = :open,
  decision: Decision? = none,
  payment: Payment? = none,
  sources: List<Source> = [],
} where beneficiaries.all(id => not votes.has(id))

pub PurchaseV1 is store.Row

pub fn Purchase.paid(self) -> Pounds {
  claim result.units == @bills.sum(it => it.payment.amount.units)

  @bills.sum(it => it.payment.amount)
}

// What's left to pay, which its sources have to add up to.
pub fn Purchase.due(self) -> Pounds {
  claim result.units
    == if @stage is :approved | :part_paid { @proposal.cost.units - @paid().units } else { 0 }

  if @stage.is_payable() { @proposal.cost - @paid() } else { 0 }
}

// Bills are only ever added, so this tells whether someone has seen them all.
pub fn Purchase.entries(self) -> Int { @bills.size }

// What its bills have taken from a gift.
pub spec fn Purchase.pence_spent(self, gift_id: Str) -> Int {
  @bills.sum(it => pence_from(it.sources, gift_id))
}

pub fn Purchase.spent_from(self, gift_id: Str) -> Pounds {
  claim result.units == @pence_spent(gift_id)

  @bills.sum(it => amount_from(it.sources, gift_id))
}

pub spec fn Purchase.draws_on(self, gift_id: Str) -> Bool {
  (any source in @sources { source.gift_id == gift_id })
    or any bill in @bills { bill.draws_on(gift_id) }
}

// The gifts that it draws on, some of them more than once.
pub fn Purchase.gift_ids(self) -> List<Text> {
  claim every id: Text { result.has(id) == @draws_on(id) }

  (@sources + @bills.flat_map(it => it.sources)).map(it => it.gift_id)
}

// The purchase with one more person named as benefiting, and without any vote of theirs.
pub fn Purchase.benefiting(self, person_id: Text) -> Purchase {
  var votes = copy @votes
  _ = votes.swap_remove(person_id)
  Purchase { ..self, beneficiaries: @beneficiaries + [person_id], votes }
}

pub fn Purchase.tally(self, voters: [Text]) -> Tally {
  claim result.voters == voters.size
  claim result.in_favour == voters.count(id => @votes.has(id) and @votes[id] is :in_favour)
  claim result.against == voters.count(id => @votes.has(id) and @votes[id] is :against)

  Tally {
    voters: voters.size,
    in_favour: voters.count(id => @votes.get(id) is some(:in_favour)),
    against: voters.count(id => @votes.get(id) is some(:against)),
  }
}

pub data PurchaseIndexes { stage: store.Index<Text>, gift: store.Index<Text> }

pub PurchaseIndexes is store.Indexes<Text, Purchase> {
  fn add_keys(edit self, _id: Text, purchase: Purchase) {
    claim every key: Text {
      @stage.has(key) == ((old @stage).has(key) or key == purchase.stage.name)
    }

    claim every key: Text {
      @gift.has(key) == ((old @gift).has(key) or purchase.draws_on(key))
    }

    @stage.add(purchase.stage.name)
    for gift_id in purchase.gift_ids() { @gift.add(gift_id) }
  }
}
