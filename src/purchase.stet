// A purchase as it's saved, from its proposal to its payment.
import server/store
import ../share/money { Amount, Pounds }
import ../share/proposal { Choice, Payment, Proposal, Stage }
import ../share/tally { Tally }

pub data Source { gift_id: Text, amount: Amount }

pub spec fn total_pence(sources: [Source]) -> Int { sources.sum(it => it.amount.units) }

pub spec fn pence_from(sources: [Source], gift_id: Str) -> Int {
  claim result >= 0
  claim (result > 0) == any source in sources { source.gift_id == gift_id }

  sources.sum(it => if it.gift_id == gift_id { it.amount.units } else { 0 })
}

pub fn amount_from(sources: [Source], gift_id: Str) -> Pounds {
  claim result.units == pence_from(sources, gift_id)

  sources.filter(it => it.gift_id == gift_id).sum(it => it.amount)
}

// How a vote closed, even if that was by a withdrawal. `voters` is who could vote at the time, so
// that the result still adds up after trustees change.
pub data Decision { at: Moment, voters: List<Text> }

pub data Purchase {
  proposal: Proposal,
  proposer_id: Text,
  proposed_at: Moment,
  beneficiaries: List<Text> = [],    // account ids
  votes: Map<Text, Choice> = Map(),  // by account id
  stage: Stage = :open,
  decision: Decision? = none,
  payment: Payment? = none,
  sources: List<Source> = [],  // The gift with the fewest purposes is first.
} where beneficiaries.all(id => not votes.has(id))

// What its sources have to add up to.
pub fn Purchase.due(self) -> Pounds {
  claim if @stage is :approved { result == @proposal.cost }
  claim if @stage is :paid and @payment is some(bill) { result == bill.amount }
  claim (result == 0) == (@stage is not :approved and @stage is not :paid)

  match @stage {
    :approved => @proposal.cost
    :paid => @payment?.amount else @proposal.cost
    :open | :declined | :withdrawn => 0
  }
}

pub spec fn Purchase.draws_on(self, gift_id: Str) -> Bool {
  any source in @sources { source.gift_id == gift_id }
}

// The purchase with one more person named as benefiting, and without any vote of theirs.
pub fn Purchase.benefiting(self, person_id: Text) -> Purchase {
  var votes = copy @votes
  _ = votes.swap_remove(person_id)
  Purchase { ..self, beneficiaries: @beneficiaries + [person_id], votes }
}

pub fn Purchase.tally(self, voters: [Text]) -> Tally {
  claim result.voters == voters.size
  claim result.in_favour == voters.count(id => @votes.has(id) and @votes[id] is :in_favour)
  claim result.against == voters.count(id => @votes.has(id) and @votes[id] is :against)

  Tally {
    voters: voters.size,
    in_favour: voters.count(id => @votes.get(id) is some(:in_favour)),
    against: voters.count(id => @votes.get(id) is some(:against)),
  }
}

pub data PurchaseIndexes { stage: store.Index<Text>, gift: store.Index<Text> }

pub PurchaseIndexes is store.Indexes<Text, Purchase> {
  fn add_keys(edit self, _id: Text, purchase: Purchase) {
    claim every key: Text {
      @stage.has(key) == ((old @stage).has(key) or key == purchase.stage.name)
    }

    claim every key: Text {
      @gift.has(key) == ((old @gift).has(key) or purchase.draws_on(key))
    }

    @stage.add(purchase.stage.name)
    for source in purchase.sources { @gift.add(source.gift_id) }
  }
}
