// What the claims about a book mean: which rows it stands for, and when a purchase is affordable.
// None of this runs, and none of it calls the code that it judges. Amounts are in pence.
part of book

// Whether some rearrangement of the unpaid purchases covers them all, and this one too.
pub spec fn Book.can_afford(self, wanted: Commitment) -> Bool {
  any plan: List<Commitment> {
    is_plan_for(@commitments + [wanted], plan) and covers(@pots, plan)
  }
}

// Whether some rearrangement covers all of `others`, once a bill has taken `used`.
pub spec fn Book.leaves_enough(self, others: [Commitment], used: [Source]) -> Bool {
  any plan: List<Commitment> {
    is_plan_for(others, plan) and covers_beside(@pots, used, plan)
  }
}

// `changed` is the same commitments in the same order, with this much more to pay for one of them.
pub spec fn is_changed_by(
  commitments: [Commitment],
  purchase_id: Text,
  pence: Int,
  changed: [Commitment],
) -> Bool {
  changed.size == commitments.size and every n, it in commitments {
    changed[n].purchase_id == it.purchase_id
      and changed[n].purpose == it.purpose
      and changed[n].due.units
        == it.due.units + if it.purchase_id == purchase_id { pence } else { 0 }
  }
}

// `others` is what's still unpaid after a bill for one of the commitments, with the sources it had.
pub spec fn Book.is_left_after(
  self,
  purchase_id: Text,
  pence: Int,
  is_more_to_come: Bool,
  others: [Commitment],
) -> Bool {
  if is_more_to_come {
    is_changed_by(@commitments, purchase_id, -pence, others)
      and every n, it in @commitments { identical(others[n].sources, it.sources) }
  } else {
    identical(others, @commitments.filter(it => it.purchase_id != purchase_id))
  }
}

spec fn covers_beside(pots: [Pot], used: [Source], plan: [Commitment]) -> Bool {
  covers(pots, plan) and every pot in pots {
    pence_from(used, pot.gift_id) + set_aside(plan, pot.gift_id) <= pot.left.units
  }
}

pub spec fn covers(pots: [Pot], plan: [Commitment]) -> Bool {
  is_within(pots, plan) and every it in plan { total_pence(it.sources) == it.due.units }
}

// A plan is the same commitments in the same order, with any sources at all.
pub spec fn is_plan_for(commitments: [Commitment], plan: [Commitment]) -> Bool {
  plan.size == commitments.size and every n, it in commitments {
    plan[n].purchase_id == it.purchase_id
      and plan[n].purpose == it.purpose
      and plan[n].due == it.due
  }
}

// No pot is used outside its purposes or beyond what's left of it, and nothing is overpaid.
pub spec fn is_within(pots: [Pot], plan: [Commitment]) -> Bool {
  (every it in plan { total_pence(it.sources) <= it.due.units and suits(pots, it) })
    and every pot in pots { set_aside(plan, pot.gift_id) <= pot.left.units }
}

pub spec fn suits(pots: [Pot], it: Commitment) -> Bool {
  every source in it.sources {
    any pot in pots {
      pot.gift_id == source.gift_id and pot.scope.allows(it.purpose)
    }
  }
}

pub spec fn set_aside(plan: [Commitment], gift_id: Text) -> Int {
  plan.sum(it => pence_from(it.sources, gift_id))
}

pub spec fn pence_short(plan: [Commitment]) -> Int {
  plan.sum(it => it.due.units - total_pence(it.sources))
}

// How much more these purposes ask for than all the pots that could pay for them hold.
pub spec fn overrun(pots: [Pot], commitments: [Commitment], purposes: [Purpose]) -> Int {
  commitments.sum(it => if purposes.has(it.purpose) { it.due.units } else { 0 })
    - pots.sum(pot => if purposes.any(it => pot.scope.allows(it)) { pot.left.units } else { 0 })
}

// `book` has these pots, and a plan for these commitments that no other betters by a penny.
pub spec fn is_best_for(pots: [Pot], commitments: [Commitment], book: Book) -> Bool {
  identical(book.pots, pots)
    and is_plan_for(commitments, book.commitments)
    and is_within(pots, book.commitments)
    and pence_short(book.commitments) == overrun(pots, commitments, book.tight)
    and every other: List<Commitment> {
      if is_plan_for(commitments, other) and is_within(pots, other) {
        pence_short(book.commitments) <= pence_short(other)
      }
    }
}

// ## A book and the saved rows

pub spec fn is_book_of(db: State, book: Book) -> Bool {
  are_pots_of(db, book.pots)
    and are_commitments_of(db, book.commitments)
    and are_saved(db, book.commitments)
}

// Whether some rearrangement covers every approved purchase, whatever sources they have now.
pub spec fn has_enough(db: State) -> Bool {
  any plan: List<Commitment> { is_cover_of(db, plan) }
}

spec fn is_cover_of(db: State, plan: [Commitment]) -> Bool {
  are_commitments_of(db, plan)
    and (every it in plan {
      total_pence(it.sources) == it.due.units
        and every source in it.sources { may_pay_for(db, source.gift_id, it.purpose) }
    })
    and every id: Text { spent(db, id) + set_aside(plan, id) <= given(db, id) }
}

// Each gift that has anything left is a pot, with its own purposes, and there are no others.
pub spec fn are_pots_of(db: State, pots: [Pot]) -> Bool {
  (every pot in pots {
    db.gifts.row(pot.gift_id)?.details.scope == pot.scope
      and pot.left.units == given(db, pot.gift_id) - spent(db, pot.gift_id)
  })
    and every id: Text {
      db.gifts.row(id) is none
        or given(db, id) == spent(db, id)
        or any pot in pots { pot.gift_id == id }
    }
}

// Each approved or part-paid purchase is there once, with what's left to pay, and there are no
// others.
pub spec fn are_commitments_of(db: State, commitments: [Commitment]) -> Bool {
  commitments.all_distinct(it => it.purchase_id)
    and (every it in commitments {
      db.purchases.row(it.purchase_id) is some(saved)
        and saved.stage.is_payable()
        and saved.proposal.purpose == it.purpose
        and saved.pence_due() == it.due.units
    })
    and every id: Text {
      db.purchases.row(id)?.stage.is_payable() != true
        or any it in commitments { it.purchase_id == id }
    }
}

pub spec fn are_saved(db: State, commitments: [Commitment]) -> Bool {
  every it in commitments {
    db.purchases.row(it.purchase_id) is some(saved) and identical(saved.sources, it.sources)
  }
}
