// The money that's still in play: what's left of each gift, and the approved purchases that are yet
// to be paid. It's a plain value, so it can answer "what if?" without saving anything.
import ../share/money { Pounds }
import ../share/proposal { Proposal }
import ../share/scope { Purpose, Scope }
import ./funding/arrangement { Fund, Need }
import ./funding/search
import ./purchase { amount_from, Source }
import ./state { State }

// A gift, less the bills that it has paid.
pub data Pot { gift_id: Text, title: Text, scope: Scope, left: Pounds }

pub data Commitment {
  purchase_id: Text,
  title: Text,
  purpose: Purpose,
  cost: Pounds,
  sources: List<Source> = [],
}

pub fn Commitment.new(purchase_id: Str, proposal: Proposal) -> Commitment {
  Commitment { purchase_id, title: proposal.title, purpose: proposal.purpose, cost: proposal.cost }
}

pub fn Commitment.shortfall(self) -> Pounds { @cost - @sources.sum(it => it.amount) }

// What each open proposal would commit the chapel to.
pub fn open_proposals(db: State) -> List<Commitment> {
  db.purchases_at(:open).map((id, purchase) => Commitment(id, purchase.proposal))
}

// Pots are in the order that they're used, and commitments in the order that they were approved.
// `tight` is the purposes that ran out of money when it was last rearranged.
pub data Book { pots: List<Pot>, commitments: List<Commitment>, tight: List<Purpose> = [] }

pub fn Book.of(db: State) -> Book {
  var spent = Map<Text, Pounds>()
  for _, bill in db.purchases_at(:paid) {
    for source in bill.sources { spent.get_or_insert(source.gift_id, 0) += source.amount }
  }

  var gifts = db.gifts.all().map(row => (row.key(), row.value().details))
  gifts.sort_by(((_, gift)) => (gift.scope.breadth(), gift.received_on))
  pots = gifts.map(((id, gift)) => Pot {
    gift_id: id,
    title: gift.title,
    scope: gift.scope,
    left: gift.amount - (spent.get(id) else 0),
  })

  var unpaid = db.purchases_at(:approved).map((id, purchase) => (id, purchase))
  unpaid.sort_by(((_, purchase)) => purchase.decision?.at else purchase.proposed_at)
  Book {
    pots: pots.filter(pot => pot.left != 0),
    commitments: unpaid.map(((id, it)) => Commitment {
      ..Commitment(id, it.proposal),
      sources: it.sources,
    }),
  }
}

// Works out every commitment's sources afresh. If they can't all be covered, the later ones go
// short.
pub fn Book.rearranged(self) -> Book {
  found = search.arrange(
    @pots.map(pot => Fund { pence: pot.left.units, scope: pot.scope }),
    @commitments.map(it => Need { pence: it.cost.units, purpose: it.purpose }),
  )

  var book = Book { ..self, tight: found.tight }
  for n, row in found.shares { book.commitments[n].sources = @sources_for(row) }
  book
}

fn Book.sources_for(self, shares: [Int]) -> List<Source> {
  var sources = List<Source>()
  for f, pence in shares {
    if pence > 0 {
      sources.push(Source { gift_id: @pots[f].gift_id, amount: Pounds.units(pence) })
    }
  }

  sources
}

// The book as it would be if this were approved. It's the last of the commitments.
pub fn Book.adding(self, wanted: Commitment) -> Book {
  Book { ..self, commitments: @commitments + [wanted] }.rearranged()
}

// The book as it would be if this commitment were paid from these sources.
pub fn Book.paying(self, purchase_id: Str, used: [Source]) -> Book {
  pots = @pots.map(pot => Pot { ..pot, left: pot.left - amount_from(used, pot.gift_id) })
  Book { pots, commitments: @commitments.filter(it => it.purchase_id != purchase_id) }.rearranged()
}

pub fn Book.newest(self) -> Commitment { @commitments.last() else panic("one has been added") }

pub fn Book.shortfall(self) -> Pounds { @commitments.sum(it => it.shortfall()) }

// The most that one more purchase for this purpose could cost.
pub fn Book.available_for(self, purpose: Purpose) -> Pounds {
  everything = @pots.sum(pot => pot.left)
  everything
    - @adding(Commitment { purchase_id: "", title: "", purpose, cost: everything }).shortfall()
}

pub fn Book.title_of(self, gift_id: Str) -> Text {
  @pots.first_where(pot => pot.gift_id == gift_id)?.title else "a gift that has gone"
}
