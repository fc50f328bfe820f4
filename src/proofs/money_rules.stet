// Lemmas for money_rules.stet: a bill or a refund that passes its checks keeps the rows sound.
part of money_rules

pub proof fn paying_keeps_the_bills(was: State, now: State, id: Text, bill: Bill) {
  require are_bills_sound(was), identical(now.gifts, was.gifts)
  require now.purchases.differs_only_at(was.purchases, id)
  require was.purchases.row(id) is some(earlier)
    and now.purchases.row(id) is some(later)
    and identical(later, Purchase {
      ..earlier,
      stage: later.stage,
      bills: later.bills,
      sources: [],
    })
    and later.stage is :part_paid | :paid
    and identical(later.bills, earlier.bills + [bill])
    and earlier.has_room_for(bill.payment)
    and every source in bill.sources { may_pay_for(was, source.gift_id, earlier.proposal.purpose) }
  require bill.refunds.is_empty(), total_pence(bill.sources) == bill.payment.amount.units
  require have_room_for(was, bill.sources, bill.payment.paid_on)
  claim are_bills_sound(now)
  claim every gift_id: Text {
    spent(now, gift_id) == spent(was, gift_id) + pence_from(bill.sources, gift_id)
  }

  earlier = was.purchases.row(id) else return
  later = now.purchases.row(id) else return
  prove every gift_id: Text {
    every day: time.Date? {
      later.pence_spent(gift_id, day)
        == earlier.pence_spent(gift_id, day) + bill.pence_spent(gift_id, day)
    }
  }

  prove every gift_id: Text {
    every day: time.Date? {
      spent_before(now, gift_id, day)
        == spent_before(was, gift_id, day) + bill.pence_spent(gift_id, day)
    }
  }

  prove every day: time.Date? {
    later.pence_paid(day) == earlier.pence_paid(day) + bill.pence_paid(day)
  }

  prove is_in_order(bill)
  prove do_bills_add_up(later)
  prove do_bills_stand(now, later)
}

pub proof fn refunding_keeps_it_sound(
  was: State,
  now: State,
  id: Text,
  number: Size,
  refund: Refund,
) {
  require is_sound(was), identical(now.gifts, was.gifts)
  require now.purchases.differs_only_at(was.purchases, id)
  require was.purchases.row(id) is some(earlier)
    and earlier.stage is :part_paid | :paid
    and earlier.bills.get(number) is some(bill)
    and identical(now.purchases.row(id), some(earlier.with_refund(number, refund)))
    and refund.repayment.refunded_on >= bill.payment.paid_on
    and every gift_id: Text {
      bill.refunds.sum(it => pence_from(it.shares, gift_id)) + pence_from(refund.shares, gift_id)
        <= pence_from(bill.sources, gift_id)
    }

  require total_pence(refund.shares) == refund.repayment.amount.units
  claim is_sound(now)

  earlier = was.purchases.row(id) else return
  later = now.purchases.row(id) else return
  spec on = refund.repayment.refunded_on
  prove every gift_id: Text {
    every day: time.Date? {
      later.pence_spent(gift_id, day)
        == earlier.pence_spent(gift_id, day)
          - if is_before(on, day) { pence_from(refund.shares, gift_id) } else { 0 }
    }
  }

  prove every gift_id: Text {
    every day: time.Date? {
      spent_before(now, gift_id, day)
        == spent_before(was, gift_id, day)
          - if is_before(on, day) { pence_from(refund.shares, gift_id) } else { 0 }
    }
  }

  prove every day: time.Date? {
    later.pence_paid(day)
      == earlier.pence_paid(day)
        - if is_before(on, day) { refund.repayment.amount.units } else { 0 }
  }

  prove is_in_order(later.bills[number])
  prove do_bills_add_up(later)
  prove every gift_id: Text {
    if pence_from(refund.shares, gift_id) > 0 {
      earlier.bills[number].pence_spent(gift_id, none) > 0
    }
  }

  prove do_bills_stand(now, later)
  prove are_bills_sound(now)
  prove later.pence_due()
    == earlier.pence_due()
      + if earlier.stage is :part_paid { total_pence(refund.shares) } else { 0 }
  prove is_covered(later)
  prove is_funded(now, later)
  prove every gift_id: Text {
    pence_from(later.sources, gift_id)
      <= pence_from(earlier.sources, gift_id) + pence_from(refund.shares, gift_id)
  }

  prove every gift_id: Text { drawn(now, gift_id) <= drawn(was, gift_id) }
}

pub proof fn same_bills_spend_the_same(before: State, after: State) {
  require every id: Text {
    identical(after.purchases.row(id)?.bills, before.purchases.row(id)?.bills)
  }

  claim every id: Text {
    every day: time.Date? {
      spent_before(after, id, day) == spent_before(before, id, day)
    }
  }

  prove every id: Text {
    every day: time.Date? {
      spent_before(after, id, day) == spent_before(before, id, day)
    }
  } by {
    sums.equal(
      after.purchases.entries(),
      it => it.0,
      it => it.1.pence_spent(id, day),
      before.purchases.entries(),
      it => it.0,
      it => it.1.pence_spent(id, day),
    )
  }
}

// For a row that holds no money from now on, and whose bills are as they were. It may be new, or an
// open proposal that's changed in any other way, or a purchase that has come to an end.
pub proof fn releasing_keeps_it_sound(was: State, now: State, id: Text) {
  require identical(now.gifts, was.gifts), now.purchases.differs_only_at(was.purchases, id)
  require now.purchases.row(id) is some(later)
    and not later.stage.is_payable()
    and match was.purchases.row(id) {
      none => later.bills.is_empty() and later.sources.is_empty()
      some(earlier) => identical(later.bills, earlier.bills)
        and (later.sources.is_empty()
          or (not earlier.stage.is_payable() and identical(later.sources, earlier.sources)))
        and (earlier.stage is not :part_paid | :paid
          or identical(later, Purchase { ..earlier, stage: :paid, sources: later.sources }))
    }

  claim if is_sound(was) { is_sound(now) }

  if not is_sound(was) { return }
  later = now.purchases.row(id) else return
  prove later.sources.is_empty()
  prove every gift_id: Text {
    every day: time.Date? {
      spent_before(now, gift_id, day) == spent_before(was, gift_id, day)
    }
  }

  prove every day: time.Date? { later.pence_approved(day) >= 0 }
  prove do_bills_stand(now, later)
  prove are_bills_sound(now)
  prove every gift_id: Text { drawn(now, gift_id) <= drawn(was, gift_id) }
}
