// A purchase as it's saved, from its proposal to its payment.
import server/store
import ../share/money { Amount, Pounds }
import ../share/proposal { Choice, Payment, Proposal, Stage }
import ../share/tally { Tally }

pub data Source { gift_id: Text, amount: Amount }

pub fn amount_from(sources: [Source], gift_id: Str) -> Pounds {
  sources.filter(it => it.gift_id == gift_id).sum(it => it.amount)
}

// `voters` is who could vote at the time, so that the result still adds up after trustees change.
pub data Decision { at: Moment, voters: List<Text> }

pub data Purchase {
  proposal: Proposal,
  proposer_id: Text,
  proposed_at: Moment,
  beneficiaries: List<Text> = [],    // account ids
  votes: Map<Text, Choice> = Map(),  // by account id
  stage: Stage = :open,
  decision: Decision? = none,
  payment: Payment? = none,
  sources: List<Source> = [],  // The gift with the fewest purposes is first.
} where beneficiaries.all(id => not votes.has(id))

// What its sources have to add up to.
pub fn Purchase.due(self) -> Pounds {
  match @stage {
    :approved => @proposal.cost
    :paid => @payment?.amount else @proposal.cost
    :open | :declined | :withdrawn => 0
  }
}

// The purchase with one more person named as benefiting, and without any vote of theirs.
pub fn Purchase.benefiting(self, person_id: Text) -> Purchase {
  var votes = copy @votes
  _ = votes.swap_remove(person_id)
  Purchase { ..self, beneficiaries: @beneficiaries + [person_id], votes }
}

pub fn Purchase.tally(self, voters: [Text]) -> Tally {
  claim result.voters == voters.size
  claim result.in_favour == voters.count(id => @votes.has(id) and @votes[id] is :in_favour)
  claim result.against == voters.count(id => @votes.has(id) and @votes[id] is :against)

  Tally {
    voters: voters.size,
    in_favour: voters.count(id => @votes.get(id) is some(:in_favour)),
    against: voters.count(id => @votes.get(id) is some(:against)),
  }
}

pub data PurchaseIndexes { stage: store.Index<Text>, gift: store.Index<Text> }

pub PurchaseIndexes is store.Indexes<Text, Purchase> {
  fn add_keys(edit self, _id: Text, purchase: Purchase) {
    @stage.add(purchase.stage.name)
    for source in purchase.sources { @gift.add(source.gift_id) }
  }
}
