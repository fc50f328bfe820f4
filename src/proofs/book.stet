// Lemmas for book.stet. They go between the book's sources and the search's table of shares.
part of book

// These are the search's funds and needs for these pots and commitments.
spec fn stand_for(funds: [Fund], needs: [Need], pots: [Pot], plan: [Commitment]) -> Bool {
  funds.size == pots.size
    and needs.size == plan.size
    and (every f, pot in pots {
      funds[f].pence == pot.left.units and identical(funds[f].scope, pot.scope)
    })
    and every n, it in plan {
      needs[n].pence == it.due.units and needs[n].purpose == it.purpose
    }
}

// These sources take just what this row of shares does.
spec fn is_row_of(pots: [Pot], sources: [Source], row: [Int]) -> Bool {
  row.size == pots.size
    and total_pence(sources) == row.sum()
    and (every f, pot in pots { pence_from(sources, pot.gift_id) == row[f] })
    and every source in sources {
      any pot in pots { pot.gift_id == source.gift_id }
    }
}

proof fn reads_back(
  pots: [Pot],
  plan: [Commitment],
  funds: [Fund],
  needs: [Need],
  shares: [List<Int>],
) {
  require stand_for(funds, needs, pots, plan), arrangement.is_allowed(funds, needs, shares)
  require every n, it in plan { is_row_of(pots, it.sources, shares[n]) }
  claim is_within(pots, plan)
  claim pence_short(plan) == plan.sum(it => it.due.units) - arrangement.total(shares)

  prove every it in plan { total_pence(it.sources) <= it.due.units }
  prove every it in plan {
    every pot in pots {
      pence_from(it.sources, pot.gift_id) == 0 or pot.scope.allows(it.purpose)
    }
  }

  prove every it in plan { suits(pots, it) }
  prove every f, pot in pots {
    set_aside(plan, pot.gift_id) == shares.sum(row => row.get(f) else 0)
  }

  prove plan.sum(it => total_pence(it.sources)) == arrangement.total(shares)
}

proof fn ceiling_is_overrun(
  pots: [Pot],
  plan: [Commitment],
  funds: [Fund],
  needs: [Need],
  tight: [Purpose],
) {
  require stand_for(funds, needs, pots, plan)
  claim plan.sum(it => it.due.units) - arrangement.ceiling(funds, needs, tight)
    == overrun(pots, plan, tight)
}

// Whatever the plan, it's short by at least what any set of purposes overruns.
pub proof fn overrun_is_short(
  pots: [Pot],
  commitments: [Commitment],
  plan: [Commitment],
  purposes: [Purpose],
) {
  require is_plan_for(commitments, plan), is_within(pots, plan)
  claim overrun(pots, commitments, purposes) <= pence_short(plan)

  prove commitments.sum(it => if purposes.has(it.purpose) { it.due.units } else { 0 })
    == plan.sum(it => if purposes.has(it.purpose) { it.due.units } else { 0 })

  // Add up what's taken from the pots that serve them, first by commitment and then by pot.
  spec serving = pots.filter(pot => purposes.any(it => pot.scope.allows(it)))
  sum_by_rows_or_columns(
    plan,
    serving,
    (it, pot) => pence_from(it.sources, pot.gift_id),
    it => taken_from(serving, it.sources),
    pot => set_aside(plan, pot.gift_id),
  )
  prove serving.sum(pot => set_aside(plan, pot.gift_id)) <= serving.sum(pot => pot.left.units)
  prove every it in plan {
    (if purposes.has(it.purpose) { it.due.units } else { 0 })
      <= taken_from(serving, it.sources) + it.due.units - total_pence(it.sources)
  } by {
    if purposes.has(it.purpose) { all_taken_from(serving, it.sources) }
  }

  prove plan.sum(it => if purposes.has(it.purpose) { it.due.units } else { 0 })
    <= plan.sum(it => taken_from(serving, it.sources)) + pence_short(plan)
}

spec fn taken_from(pots: [Pot], sources: [Source]) -> Int {
  claim result >= 0

  pots.sum(pot => pence_from(sources, pot.gift_id))
}

proof fn all_taken_from(pots: [Pot], sources: [Source]) {
  require every source in sources {
    any pot in pots { pot.gift_id == source.gift_id }
  }

  claim total_pence(sources) <= taken_from(pots, sources)

  sum_by_rows_or_columns(
    sources,
    pots,
    (source, pot) => if source.gift_id == pot.gift_id { source.amount.units } else { 0 },
    source => pots.sum(pot => if source.gift_id == pot.gift_id { source.amount.units } else { 0 }),
    pot => pence_from(sources, pot.gift_id),
  )
  prove every source in sources {
    source.amount.units
      <= pots.sum(pot => if source.gift_id == pot.gift_id { source.amount.units } else { 0 })
  }
}

// Asking for everything shows what any purchase for the same purpose could have.
proof fn fits_what_is_left(
  book: Book,
  greedy: Commitment,
  drained: Book,
  wanted: Commitment,
  after: Book,
) {
  require covers(book.pots, book.commitments), wanted.purpose == greedy.purpose, wanted.due > 0
  require greedy.due.units == book.pots.sum(pot => pot.left.units)
  require is_best_for(book.pots, book.commitments + [greedy], drained)
  require is_best_for(book.pots, book.commitments + [wanted], after)
  claim (pence_short(after.commitments) == 0)
    == (wanted.due.units <= greedy.due.units - pence_short(drained.commitments))

  // Each answer is bound by the purposes that ran out in the other.
  overrun_is_short(book.pots, book.commitments, book.commitments, after.tight)
  overrun_is_short(book.pots, book.commitments + [greedy], drained.commitments, after.tight)
  overrun_is_short(book.pots, book.commitments, book.commitments, drained.tight)
  overrun_is_short(book.pots, book.commitments + [wanted], after.commitments, drained.tight)

  // And nothing can cost more than everything.
  overrun_is_short(book.pots, book.commitments + [wanted], after.commitments, [wanted.purpose])
  prove every pot in book.pots { pot.left.units >= 0 }
  prove overrun(book.pots, book.commitments, [wanted.purpose]) >= -greedy.due.units
  prove pence_short(book.commitments) == 0
    and pence_short(after.commitments) >= 0
    and pence_short(drained.commitments) >= 0
}

// What the store's rule says of the rows is what `covers` says of their book.
pub proof fn is_sound_if_covered(db: State, pots: [Pot], plan: [Commitment]) {
  require are_pots_of(db, pots), are_commitments_of(db, plan), are_saved(db, plan)
  claim is_sound(db) == (are_bills_sound(db) and covers(pots, plan))

  if not are_bills_sound(db) { return }
  prove every id: Text {
    money_rules.drawn(db, id) == spent(db, id) + set_aside(plan, id)
  } by {
    is_spent_or_set_aside(db, plan, id)
  }

  prove every it in plan {
    every source in it.sources { set_aside(plan, source.gift_id) > 0 }
  }

  if is_sound(db) {
    prove every it in plan { total_pence(it.sources) == it.due.units }
    prove every it in plan { suits(pots, it) }
    prove covers(pots, plan)
  }

  if covers(pots, plan) {
    prove every id: Text {
      set_aside(plan, id) <= 0 or any pot in pots { pot.gift_id == id }
    }

    prove every id: Text { money_rules.drawn(db, id) <= given(db, id) }
    prove every it in plan {
      db.purchases.row(it.purchase_id) is some(saved) and is_funded(db, saved)
    }

    prove is_sound(db)
  }
}

proof fn is_spent_or_set_aside(db: State, plan: [Commitment], gift_id: Text) {
  require are_commitments_of(db, plan), are_saved(db, plan), are_bills_sound(db)
  claim money_rules.drawn(db, gift_id) == spent(db, gift_id) + set_aside(plan, gift_id)

  prove every (_, it) in db.purchases.entries() {
    it.stage.is_payable() or pence_from(it.sources, gift_id) == 0
  }

  sums.equal(
    plan,
    it => it.purchase_id,
    it => pence_from(it.sources, gift_id),
    db.purchases.entries(),
    it => it.0,
    it => pence_from(it.1.sources, gift_id),
  )
}

pub proof fn nothing_short_covers(pots: [Pot], plan: [Commitment]) {
  claim if is_within(pots, plan) {
    pence_short(plan) >= 0 and (pence_short(plan) == 0) == covers(pots, plan)
  }
}

// Once a purchase is saved as approved, the book that it was added to is the book of the new rows.
pub proof fn approving_keeps_the_book(was: State, now: State, id: Text, before: Book, after: Book) {
  require are_pots_of(was, before.pots), are_commitments_of(was, before.commitments)
  require identical(now.gifts, was.gifts), now.purchases.differs_only_at(was.purchases, id)
  require was.purchases.row(id)?.stage == :open, identical(after.pots, before.pots)
  require was.purchases.row(id) is some(open)
    and now.purchases.row(id) is some(saved)
    and identical(saved.bills, open.bills)
    and saved.bills.is_empty()
    and saved.increases.is_empty()
    and saved.stage is :approved
    and is_plan_for(before.commitments + [Commitment(id, saved.proposal)], after.commitments)
  claim are_pots_of(now, after.pots) and are_commitments_of(now, after.commitments)
  claim if are_bills_sound(was) { are_bills_sound(now) }

  prove every gift_id: Text { spent(now, gift_id) == spent(was, gift_id) }
  prove every n, it in before.commitments {
    after.commitments[n].purchase_id == it.purchase_id and it.purchase_id != id
  }

  prove after.commitments[before.commitments.size].purchase_id == id
  prove after.commitments.all_distinct(it => it.purchase_id)
}

// The same, once an increase is saved as granted and added to its purchase.
pub proof fn granting_keeps_the_book(
  was: State,
  now: State,
  id: Text,
  parent_id: Text,
  added: Increase,
  before: Book,
  after: Book,
) {
  require is_book_of(was, before),
    identical(now.gifts, was.gifts),
    identical(after.pots, before.pots)
  require is_changed_by(before.commitments, parent_id, added.amount.units, after.commitments)
  require every other: Text {
    other == id
      or other == parent_id
      or identical(now.purchases.row(other), was.purchases.row(other))
  }

  require was.purchases.row(id) is some(open)
    and now.purchases.row(id) is some(granted)
    and open.stage is :open
    and identical(granted, Purchase {
      ..open,
      stage: :granted,
      decision: granted.decision,
      votes: granted.votes,
    })

  require was.purchases.row(parent_id) is some(parent)
    and now.purchases.row(parent_id) is some(raised)
    and parent.stage.is_payable()
    and identical(raised, Purchase { ..parent, increases: raised.increases })
    and identical(raised.increases, parent.increases + [added])
  claim are_pots_of(now, after.pots) and are_commitments_of(now, after.commitments)
  claim if are_bills_sound(was) { are_bills_sound(now) }

  money_rules.same_bills_spend_the_same(was, now)
  parent = was.purchases.row(parent_id) else return
  raised = now.purchases.row(parent_id) else return
  prove every day: time.Date? { raised.pence_approved(day) >= parent.pence_approved(day) }
  prove raised.pence_due() == parent.pence_due() + added.amount.units
  changing_keeps_the_commitments(
    was, now, parent_id, added.amount.units, before.commitments, after.commitments,
  )
}

// An increase overruns any set of purposes just as a purchase of its own would.
pub proof fn raising_is_like_adding(
  book: Book,
  purchase_id: Text,
  wanted: Commitment,
  added: Book,
  raised: Book,
) {
  require book.commitments.all_distinct(it => it.purchase_id)
  require any it in book.commitments {
    it.purchase_id == purchase_id and it.purpose == wanted.purpose
  }

  require is_best_for(book.pots, book.commitments + [wanted], added)
  require is_changed_by(book.commitments, purchase_id, wanted.due.units, raised.commitments)
  require pence_short(raised.commitments) == overrun(book.pots, raised.commitments, raised.tight)
  claim pence_short(raised.commitments) <= pence_short(added.commitments)

  overrun_is_short(book.pots, book.commitments + [wanted], added.commitments, raised.tight)
  at = book.commitments.find_where(it => it.purchase_id == purchase_id) else return
  prove every n, it in book.commitments { (it.purchase_id == purchase_id) == (n == at) }
  prove every count in 0..=book.commitments.size {
    raised.commitments[..count].sum(it => if raised.tight.has(it.purpose) {
      it.due.units
    } else {
      0
    })
      == book.commitments[..count].sum(it => if raised.tight.has(it.purpose) {
        it.due.units
      } else {
        0
      }) + if at < count and raised.tight.has(wanted.purpose) { wanted.due.units } else { 0 }
  }

  prove overrun(book.pots, raised.commitments, raised.tight)
    == overrun(book.pots, book.commitments + [wanted], raised.tight)
}

// ## A bill leaves enough

// The others can stay where they are, and the purchase keeps what the bill doesn't take.
pub proof fn own_share_leaves_enough(
  db: State,
  book: Book,
  id: Text,
  used: [Source],
  is_more_to_come: Bool,
  others: [Commitment],
) {
  require is_book_of(db, book), is_sound(db)
  require db.purchases.row(id) is some(saved) and saved.stage.is_payable() and every gift_id: Text {
    pence_from(used, gift_id) <= pence_from(saved.sources, gift_id)
  }

  require book.is_left_after(id, total_pence(used), is_more_to_come, others)
  claim book.leaves_enough(others, used)

  is_sound_if_covered(db, book.pots, book.commitments)
  saved = db.purchases.row(id) else return
  if is_more_to_come {
    kept = portions.without(saved.sources, used)
    the_rest_stays(book, id, saved.sources, used, kept, others)
  } else {
    prove every gift_id: Text {
      pence_from(used, gift_id) + set_aside(others, gift_id) <= set_aside(book.commitments, gift_id)
    }

    prove is_plan_for(others, others) and covers_beside(book.pots, used, others)
  }
}

proof fn the_rest_stays(
  book: Book,
  id: Text,
  sources: [Source],
  used: [Source],
  kept: List<Source>,
  others: [Commitment],
) {
  require covers(book.pots, book.commitments),
    book.is_left_after(id, total_pence(used), true, others)
  require book.commitments.all_distinct(it => it.purchase_id)
  require any it in book.commitments { it.purchase_id == id and identical(it.sources, sources) }
  require total_pence(kept) == total_pence(sources) - total_pence(used),
    every gift_id: Text {
      pence_from(kept, gift_id) == pence_from(sources, gift_id) - pence_from(used, gift_id)
    }

  claim book.leaves_enough(others, used)

  at = book.commitments.find_where(it => it.purchase_id == id) else return
  spec plan = others.with_item_at(at, Commitment { ..others[at], sources: kept })
  prove every gift_id: Text {
    set_aside(others, gift_id) == set_aside(book.commitments, gift_id)
  }

  prove every gift_id: Text {
    pence_from(used, gift_id) + set_aside(plan, gift_id) == set_aside(others, gift_id)
  }

  prove every source in kept { pence_from(sources, source.gift_id) > 0 }
  prove suits(book.pots, book.commitments[at])
  prove suits(book.pots, plan[at])
  prove every it in plan {
    total_pence(it.sources) == it.due.units and suits(book.pots, it)
  }

  prove is_plan_for(others, plan) and covers_beside(book.pots, used, plan)
}

// Once a bill is saved, the commitments are those that the book said would be left.
pub proof fn paying_keeps_the_rest(
  was: State,
  now: State,
  book: Book,
  id: Text,
  bill: Bill,
  others: [Commitment],
) {
  require is_book_of(was, book), now.purchases.differs_only_at(was.purchases, id)
  require was.purchases.row(id) is some(earlier)
    and now.purchases.row(id) is some(later)
    and earlier.stage.is_payable()
    and identical(later, Purchase {
      ..earlier,
      stage: later.stage,
      bills: later.bills,
      sources: [],
    })
    and identical(later.bills, earlier.bills + [bill])
    and book.is_left_after(id, bill.payment.amount.units, later.stage.is_payable(), others)
  require bill.refunds.is_empty()
  claim are_commitments_of(now, others)

  earlier = was.purchases.row(id) else return
  later = now.purchases.row(id) else return
  if later.stage.is_payable() {
    prove later.pence_due() == earlier.pence_due() - bill.payment.amount.units
    changing_keeps_the_commitments(
      was,
      now,
      id,
      -bill.payment.amount.units,
      book.commitments,
      others,
    )
  }
}

proof fn changing_keeps_the_commitments(
  was: State,
  now: State,
  id: Text,
  pence: Int,
  commitments: [Commitment],
  changed: [Commitment],
) {
  require are_commitments_of(was, commitments), is_changed_by(commitments, id, pence, changed)
  require every other: Text {
    if was.purchases.row(other) is some(earlier) and earlier.stage.is_payable() {
      now.purchases.row(other) is some(later)
        and later.stage.is_payable()
        and later.proposal.purpose == earlier.proposal.purpose
        and later.pence_due() == earlier.pence_due() + if other == id { pence } else { 0 }
    } else {
      now.purchases.row(other)?.stage.is_payable() != true
    }
  }

  claim are_commitments_of(now, changed)

  prove every n, it in commitments { changed[n].purchase_id == it.purchase_id }
  prove changed.all_distinct(it => it.purchase_id)
}

// The others can go where the rest of the bill's own plan puts them.
proof fn first_leaves_enough(
  book: Book,
  bill: Commitment,
  others: [Commitment],
  plan: [Commitment],
) {
  require is_plan_for([bill] + others, plan), covers(book.pots, plan)
  claim book.leaves_enough(others, plan[0].sources)

  prove is_plan_for(others, plan[1..])
  prove covers_beside(book.pots, plan[0].sources, plan[1..])
}

// What the book says is left for the others is there for them once the bill is saved.
pub proof fn paying_leaves_enough(
  was: State,
  now: State,
  book: Book,
  used: [Source],
  others: [Commitment],
) {
  require is_book_of(was, book), are_commitments_of(now, others), identical(now.gifts, was.gifts)
  require every gift_id: Text {
    spent(now, gift_id) == spent(was, gift_id) + pence_from(used, gift_id)
  }

  claim if book.leaves_enough(others, used) and are_bills_sound(now) { has_enough(now) }

  if not are_bills_sound(now) { return }
  prove every plan: List<Commitment> {
    if is_plan_for(others, plan) and covers_beside(book.pots, used, plan) { is_cover_of(now, plan) }
  } by {
    prove are_commitments_of(now, plan)
    prove every gift_id: Text {
      set_aside(plan, gift_id) <= 0 or any pot in book.pots { pot.gift_id == gift_id }
    }
  }
}

// A cover may list the purchases in another order than the book does, but no set of purposes
// overruns in either.
pub proof fn the_best_plan_covers(db: State, book: Book, best: Book) {
  require is_book_of(db, book), is_best_for(book.pots, book.commitments, best), has_enough(db)
  claim covers(best.pots, best.commitments)

  prove every plan: List<Commitment> {
    if is_cover_of(db, plan) { overrun(book.pots, book.commitments, best.tight) <= 0 }
  } by {
    prove every it in plan {
      every source in it.sources { set_aside(plan, source.gift_id) > 0 }
    }

    prove every it in plan { suits(book.pots, it) }
    overrun_is_short(book.pots, plan, plan, best.tight)
    sums.equal(
      plan,
      it => it.purchase_id,
      it => if best.tight.has(it.purpose) { it.due.units } else { 0 },
      book.commitments,
      it => it.purchase_id,
      it => if best.tight.has(it.purpose) { it.due.units } else { 0 },
    )
  }

  nothing_short_covers(best.pots, best.commitments)
}
