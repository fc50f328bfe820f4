// The money that's still in play: what's left of each gift, and the approved purchases that are yet
// to be paid. It's a plain value, so it can answer "what if?" without saving anything.
part plans
part proofs/book

import time
import ../share/money { Pounds }
import ../share/proposal { Proposal }
import ../share/scope { Purpose, Scope }
import ./funding/arrangement { Fund, Need }
import ./funding/search
import ./money_rules { are_bills_sound, given, is_funded, is_sound, may_pay_for, spent }
import ./portions
import ./purchase {
  amount_from, Bill, Increase, pence_flowed, pence_from, Purchase, Source, starts_with_gift,
  total_pence,
}
import ./state { State }
import ./sums

// A gift, less what it has paid of bills and not had back.
pub data Pot { gift_id: Text, title: Text, scope: Scope, left: Pounds }

fn Pot.fund(self) -> Fund { Fund { pence: @left.units, scope: @scope } }

// `due` is what's left to pay of a purchase, or would be if it were approved.
pub data Commitment {
  purchase_id: Text,
  title: Text,
  purpose: Purpose,
  due: Pounds,
  sources: List<Source> = [],
}

pub fn Commitment.new(purchase_id: Str, proposal: Proposal) -> Commitment {
  claim result.purpose == proposal.purpose and result.due == proposal.cost

  Commitment { purchase_id, title: proposal.title, purpose: proposal.purpose, due: proposal.cost }
}

// One that hasn't been proposed, for asking what the book could afford. It has no id or title yet,
// and needs neither, since only its purpose and its amount decide that.
pub fn Commitment.supposed(purpose: Purpose, due: Pounds) -> Commitment {
  claim result.purpose == purpose and result.due == due

  Commitment { purchase_id: "", title: "", purpose, due }
}

fn Commitment.need(self) -> Need { Need { pence: @due.units, purpose: @purpose } }

pub fn Commitment.shortfall(self) -> Pounds {
  claim result.units == @due.units - total_pence(@sources)

  @due - @sources.sum(it => it.amount)
}

// What each open proposal would commit the chapel to.
pub fn open_proposals(db: State) -> List<Commitment> {
  db.purchases_at(:open)
    .map((id, it) => Commitment { ..Commitment(id, it.proposal), title: it.title() })
}

// Pots are in the order that they're used, and commitments in the order that they were approved.
// `tight` is the purposes that ran out of money when it was last rearranged.
pub type Book {
  pub readonly pots: List<Pot>,
  pub readonly commitments: List<Commitment>,
  pub readonly tight: List<Purpose> = [],
}
  claim @pots.all_distinct(pot => pot.gift_id)

pub fn Book.of(db: State) -> Book {
  claim is_book_of(db, result)
  claim is_sound(db) == (are_bills_sound(db) and covers(result.pots, result.commitments))

  (pots, commitments) = (pots_of(db), commitments_of(db))
  proof is_sound_if_covered(db, pots, commitments)
  Book { pots, commitments }
}

fn pots_of(db: State) -> List<Pot> {
  claim are_pots_of(db, result) and result.all_distinct(pot => pot.gift_id)

  paid_out = spent_from_each(db)
  var gifts = db.gifts.all().to_list()
  gifts.sort_by(((_, it)) => (it.details.scope.breadth(), it.details.received_on))
  prove gifts.all_distinct(it => it.0)
  prove every (id, it) in gifts { identical(db.gifts.row(id), some(it)) }
  prove every id: Text {
    db.gifts.row(id) is none or any it in gifts { it.0 == id }
  }

  pots = gifts.map(((id, it)) => Pot {
    gift_id: id,
    title: it.details.title,
    scope: it.details.scope,
    left: it.details.amount - (paid_out.get(id) else 0),
  })

  prove pots.all_distinct(it => it.gift_id)
  prove every pot in pots { db.gifts.row(pot.gift_id)?.details.scope == pot.scope }
  prove every pot in pots {
    pot.left.units == given(db, pot.gift_id) - spent(db, pot.gift_id)
  }

  prove every id: Text {
    db.gifts.row(id) is none or any it in pots { it.gift_id == id }
  }

  pots.filter(pot => pot.left != 0)
}

// By gift id.
fn spent_from_each(db: State) -> Map<Text, Pounds> {
  claim every id: Text { (result.get(id) else 0).units == spent(db, id) }

  purchases = db.purchases.all().to_list()
  var totals = Map<Text, Pounds>()
  for done, (_, purchase) in purchases {
    invariant every id: Text {
      (totals.get(id) else 0).units == purchases[..done].sum(it => it.1.pence_spent(id, none))
    }

    flows = purchase.flows()
    for at, flow in flows {
      invariant every id: Text {
        (totals.get(id) else 0).units
          == purchases[..done].sum(it => it.1.pence_spent(id, none))
            + pence_flowed(flows[..at], id, none)
      }

      totals.get_or_insert(flow.gift_id, 0) += flow.amount
    }
  }

  totals
}

fn commitments_of(db: State) -> List<Commitment> {
  claim are_commitments_of(db, result)
  claim are_saved(db, result)

  var unpaid = db.payable_purchases().map((id, purchase) => (id, purchase))
  unpaid.sort_by(((_, purchase)) => purchase.decision?.at else panic("an approval is a decision"))
  prove unpaid.all_distinct(it => it.0)
  prove every (id, it) in unpaid {
    identical(db.purchases.row(id), some(it)) and it.stage.is_payable()
  }

  prove every id: Text {
    db.purchases.row(id)?.stage.is_payable() != true or any it in unpaid { it.0 == id }
  }

  commitments = unpaid.map(((id, it)) => commitment_of(id, it))
  prove every n, it in unpaid { commitments[n].purchase_id == it.0 }
  commitments
}

fn commitment_of(id: Text, purchase: Purchase) -> Commitment {
  claim result.purchase_id == id and result.purpose == purchase.proposal.purpose
  claim result.due.units == purchase.pence_due() and identical(result.sources, purchase.sources)

  Commitment { ..Commitment(id, purchase.proposal), due: purchase.due(), sources: purchase.sources }
}

// Works out every commitment's sources afresh. If they can't all be covered, the later ones go
// short.
pub fn Book.rearranged(self) -> Book {
  claim is_best_for(@pots, @commitments, result)

  (funds, needs) = (@pots.map(pot => pot.fund()), @commitments.map(it => it.need()))
  found = search.arrange(funds, needs)
  plan = @plan_for(@commitments, found.shares)
  proof reads_back(@pots, plan, funds, needs, found.shares)
  proof ceiling_is_overrun(@pots, @commitments, funds, needs, found.tight)
  prove plan.sum(it => it.due.units) == @commitments.sum(it => it.due.units)
  prove pence_short(plan) == overrun(@pots, @commitments, found.tight)
  prove every other: List<Commitment> {
    if is_plan_for(@commitments, other) and is_within(@pots, other) {
      pence_short(plan) <= pence_short(other)
    }
  } by {
    overrun_is_short(@pots, @commitments, other, found.tight)
  }

  Book { pots: @pots, commitments: plan, tight: found.tight }
}

fn Book.plan_for(self, commitments: [Commitment], shares: [List<Int>]) -> List<Commitment> {
  proved require shares.size == commitments.size and every row in shares {
    row.size == @pots.size and every pence in row { pence >= 0 }
  }

  claim is_plan_for(commitments, result)
  claim every n, it in result { is_row_of(@pots, it.sources, shares[n]) }

  var plan = List<Commitment>()
  for n, it in commitments {
    invariant is_plan_for(commitments[..n], plan)
    invariant every done, made in plan { is_row_of(@pots, made.sources, shares[done]) }

    plan.push(Commitment { ..it, sources: @sources_for(shares[n]) })
  }

  plan
}

fn Book.sources_for(self, shares: [Int]) -> List<Source> {
  proved require shares.size == @pots.size and every pence in shares { pence >= 0 }
  claim is_row_of(@pots, result, shares)

  var sources = List<Source>()
  for f, pence in shares {
    invariant total_pence(sources) == shares[..f].sum()
    invariant every at, pot in @pots {
      pence_from(sources, pot.gift_id) == if at < f { shares[at] } else { 0 }
    }

    invariant every source in sources {
      any pot in @pots { pot.gift_id == source.gift_id }
    }

    if pence > 0 {
      sources.push(Source { gift_id: @pots[f].gift_id, amount: Pounds.units(pence) })
    }
  }

  sources
}

// The book as it would be if this were approved. It's the last of the commitments.
pub fn Book.adding(self, wanted: Commitment) -> Book {
  claim is_best_for(@pots, @commitments + [wanted], result)
  claim pence_short(result.commitments) >= 0
  claim (pence_short(result.commitments) == 0) == @can_afford(wanted)

  after = Book { ..self, commitments: @commitments + [wanted] }.rearranged()
  prove every plan: List<Commitment> {
    if covers(@pots, plan) { pence_short(plan) == 0 }
  }

  proof nothing_short_covers(@pots, after.commitments)
  after
}

// The book as it would be if an increase to one of its commitments were approved.
pub fn Book.raising(self, purchase_id: Str, more: Pounds) -> Book {
  claim identical(result.pots, @pots) and is_within(@pots, result.commitments)
  claim is_changed_by(@commitments, purchase_id, more.units, result.commitments)
  claim pence_short(result.commitments) == overrun(@pots, result.commitments, result.tight)

  Book { ..self, commitments: changed_by(@commitments, purchase_id, more) }.rearranged()
}

// How much more money this would need, after any rearranging.
pub fn Book.short_by(self, wanted: Commitment) -> Pounds {
  claim result >= 0 and (result == 0) == @can_afford(wanted)

  @adding(wanted).shortfall()
}

// Sources for a bill which take no more from each pot than `most` says, and leave enough for all
// that will still be unpaid. If there's a `first_gift`, it pays all of the bill that it has the
// money for, and the other pots follow in their order.
pub fn Book.sources_among(
  self,
  most: [Pounds],
  bill: Commitment,
  others: [Commitment],
  first_gift: Text?,
) -> List<Source>? {
  proved require most.size == @pots.size
  claim if result is some(used) {
    every f, pot in @pots {
      pence_from(used, pot.gift_id) == 0 or pence_from(used, pot.gift_id) <= most[f].units
    }
  }

  claim if result is some(used) {
    total_pence(used) == bill.due.units
      and (every pot in @pots { pence_from(used, pot.gift_id) <= pot.left.units })
      and every source in used {
        any pot in @pots {
          pot.gift_id == source.gift_id and pot.scope.allows(bill.purpose)
        }
      }
  }

  claim if result is some(used) { @leaves_enough(others, used) }
  claim if result is some(used) and first_gift is some(gift_id) and bill.due > 0 {
    any pot in @pots {
      pot.gift_id == gift_id
        and starts_with_gift(used, gift_id, min(bill.due.units, pot.left.units))
    }
  }

  funds = @pots.map(pot => pot.fund())
  unpaid = [bill] + others
  needs = unpaid.map(it => it.need())
  limits = most.map(it => it.units)
  shares = if first_gift is some(gift_id) {
    first = try @pots.find_where(pot => pot.gift_id == gift_id and pot.left > 0)
    found = try search.shares_in_turn(funds, limits, needs, first)
    if found[0][first] != min(bill.due, @pots[first].left).units { return none }
    found
  } else {
    try search.shares_among(funds, limits, needs)
  }

  plan = @plan_for(unpaid, shares)
  proof reads_back(@pots, plan, funds, needs, shares)
  proof ceiling_is_overrun(@pots, plan, funds, needs, [])
  proof nothing_short_covers(@pots, plan)
  proof first_leaves_enough(self, bill, others, plan)
  plan[0].sources.sorted_by(it => it.gift_id != first_gift)
}

// The book as it would be if a bill were paid from these sources, and left `others` unpaid.
pub fn Book.paying(self, used: [Source], others: [Commitment]) -> Book {
  pots = @pots.map(pot => Pot { ..pot, left: pot.left - amount_from(used, pot.gift_id) })
  Book { pots, commitments: others.list() }.rearranged()
}

// What would still be unpaid after a bill for one of the commitments.
pub fn Book.unpaid_after(
  self,
  purchase_id: Str,
  amount: Pounds,
  is_more_to_come: Bool,
) -> List<Commitment> {
  claim @is_left_after(purchase_id, amount.units, is_more_to_come, result)

  if is_more_to_come {
    changed_by(@commitments, purchase_id, -amount)
  } else {
    @commitments.filter(it => it.purchase_id != purchase_id)
  }
}

// The same commitments, with this much more to pay for one of them.
fn changed_by(commitments: [Commitment], purchase_id: Str, more: Pounds) -> List<Commitment> {
  claim is_changed_by(commitments, purchase_id, more.units, result)
  claim every n, it in commitments { identical(result[n].sources, it.sources) }

  commitments.map(it => Commitment {
    ..it,
    due: if it.purchase_id == purchase_id { it.due + more } else { it.due },
  })
}

pub fn Book.commitment(self, purchase_id: Str) -> Commitment? {
  @commitments.first_where(it => it.purchase_id == purchase_id)
}

pub fn Book.newest(self) -> Commitment { @commitments.last() else panic("one has been added") }

pub fn Book.shortfall(self) -> Pounds {
  claim result.units == pence_short(@commitments)

  @commitments.sum(it => it.shortfall())
}

// The most that one more purchase for this purpose could cost.
pub fn Book.available_for(self, purpose: Purpose) -> Pounds {
  // Whatever `adding` would make of a purchase, it's covered just if it costs no more than this.
  claim every wanted: Commitment {
    every after: Book {
      if covers(@pots, @commitments)
          and wanted.purpose == purpose
          and wanted.due > 0
          and is_best_for(@pots, @commitments + [wanted], after) {
        (pence_short(after.commitments) == 0) == (wanted.due <= result)
      }
    }
  }

  everything = @pots.sum(pot => pot.left)
  greedy = Commitment.supposed(purpose, everything)
  drained = @adding(greedy)
  most = everything - drained.shortfall()
  prove every wanted: Commitment {
    every after: Book {
      if covers(@pots, @commitments)
          and wanted.purpose == purpose
          and wanted.due > 0
          and is_best_for(@pots, @commitments + [wanted], after) {
        (pence_short(after.commitments) == 0) == (wanted.due <= most)
      }
    }
  } by {
    fits_what_is_left(self, greedy, drained, wanted, after)
  }

  most
}

pub fn Book.title_of(self, gift_id: Str) -> Text {
  @pots.first_where(pot => pot.gift_id == gift_id)?.title else panic("a source is one of the pots")
}
