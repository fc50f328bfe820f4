// What has become of each gift.
import time
import ../share/gift { Balance }
import ../share/money { Pounds }
import ./money_rules { drawn, spent_before }
import ./purchase { amount_from, Bill, Flow, pence_flowed, pence_from, Purchase }
import ./state { State }
import ./sums
import ./timeline { Movement, pence_before, takes_in }

// By gift id.
pub fn of_each_gift(db: State) -> Map<Text, Balance> {
  var balances = Map<Text, Balance>()
  for row in db.gifts.all() {
    balances[row.key()] = Balance { given: row.value().details.amount }
  }

  for purchase in db.purchases.all().values() {
    for flow in purchase.flows() {
      edit balance = balances.get(flow.gift_id) else panic("a gift stays while it's a source")
      balance.spent += flow.amount
    }

    for source in purchase.sources {
      edit balance = balances.get(source.gift_id) else panic("a gift stays while it's a source")
      balance.set_aside += source.amount
    }
  }

  balances
}

pub fn of_gift(given: Pounds, uses: [Use]) -> Balance {
  Balance {
    given,
    spent: uses.filter(it => it.kind is not :set_aside).sum(it => it.amount),
    set_aside: uses.filter(it => it.kind is :set_aside).sum(it => it.amount),
  }
}

// What a gift has paid towards these purchases, and had back.
pub fn movements_of(purchases: [(Text, Purchase)], gift_id: Str) -> List<Movement> {
  claim every day: time.Date? {
    pence_before(result, day) == purchases.sum(it => it.1.pence_spent(gift_id, day))
  }

  var movements = List<Movement>()
  for at, (_, purchase) in purchases {
    invariant every day: time.Date? {
      pence_before(movements, day) == purchases[..at].sum(it => it.1.pence_spent(gift_id, day))
    }

    movements.append(movements_in(purchase.flows(), gift_id))
  }

  movements
}

fn movements_in(flows: [Flow], gift_id: Str) -> List<Movement> {
  claim every day: time.Date? {
    pence_before(result, day) == pence_flowed(flows, gift_id, day)
  }

  flows.filter(it => it.gift_id == gift_id).map(it => Movement { on: it.on, amount: it.amount })
}

// The most that a gift has had paid out of it, on this day or since. With no day, it's on any.
pub fn most_paid_out(db: State, gift_id: Str, from: time.Date? = none) -> Pounds {
  claim every day: time.Date? {
    if takes_in(day, from) { spent_before(db, gift_id, day) <= result.units }
  }

  claim any day: time.Date? {
    takes_in(day, from) and spent_before(db, gift_id, day) == result.units
  }

  users = db.purchases.all_with_key(it => it.gift, gift_id).to_list()
  proof users_are_all(db, users, gift_id)
  timeline.peak(movements_of(users, gift_id), from)
}

// The same for each gift that has paid a bill, by id. It reads each purchase once, where asking
// gift by gift would read a large bill again for every gift that it lists.
pub fn most_paid_out_of_each(db: State, from: time.Date) -> Map<Text, Pounds> {
  var movements = Map<Text, List<Movement>>()
  for purchase in db.purchases.all().values() {
    for flow in purchase.flows() {
      movements.get_or_insert(flow.gift_id, []).push(Movement { on: flow.on, amount: flow.amount })
    }
  }

  Map.of(movements.keys(), id => (id, timeline.peak(movements[id], from)))
}

// A bill that a gift has helped to pay.
pub data Outlay { title: Text, purpose: Text, bill: Bill }

// The earliest is first.
pub fn bills_of(db: State, gift_id: Str) -> List<Outlay> {
  claim every it in result {
    any id: Text {
      db.purchases.row(id) is some(purchase)
        and any bill in purchase.bills { bill.draws_on(gift_id) and it == outlay(purchase, bill) }
    }
  }

  claim every id: Text {
    db.purchases.row(id) is not some(purchase) or every bill in purchase.bills {
      if bill.draws_on(gift_id) { result.has(outlay(purchase, bill)) }
    }
  }

  users = db.purchases.all_with_key(it => it.gift, gift_id).values()
  all = users.flat_map(purchase => outlays(purchase, gift_id))
  prove every purchase in users {
    every bill in purchase.bills {
      if bill.draws_on(gift_id) { all.has(outlay(purchase, bill)) }
    }
  }

  all.sorted_by(it => it.bill.payment.paid_on)
}

fn outlays(purchase: Purchase, gift_id: Str) -> List<Outlay> {
  claim every it: Outlay {
    result.has(it)
      == any bill in purchase.bills { bill.draws_on(gift_id) and it == outlay(purchase, bill) }
  }

  purchase.bills.filter(bill => bill.draws_on(gift_id)).map(bill => outlay(purchase, bill))
}

fn outlay(purchase: Purchase, bill: Bill) -> Outlay {
  Outlay { title: purchase.proposal.title, purpose: purchase.proposal.purpose, bill }
}

pub type UseKind = paid(on: time.Date) | refunded(on: time.Date) | set_aside

// A gift's share of one bill or refund, or of what's set aside for one purchase. A refund's amount
// is negative.
pub data Use { purchase_id: Text, title: Text, purpose: Text, kind: UseKind, amount: Pounds }

spec fn is_use(purchase: Purchase, gift_id: Str, it: Use) -> Bool {
  it.purpose == purchase.proposal.purpose and match it.kind {
    :set_aside => it.amount.units == pence_from(purchase.sources, gift_id)
    :paid(day) => any bill in purchase.bills {
      day == bill.payment.paid_on and it.amount.units == pence_from(bill.sources, gift_id)
    }
    :refunded(day) => any bill in purchase.bills {
      any refund in bill.refunds {
        day == refund.repayment.refunded_on
          and it.amount.units == -pence_from(refund.shares, gift_id)
      }
    }
  }
}

// What has been paid or refunded comes first, in the order of its dates.
pub fn uses_of(db: State, gift_id: Str) -> List<Use> {
  claim every it in result {
    db.purchases.row(it.purchase_id) is some(purchase) and is_use(purchase, gift_id, it)
  }

  // Nothing is left out or listed twice, so they add up to all that's spent and set aside.
  claim result.sum(it => it.amount.units) == drawn(db, gift_id)

  users = db.purchases.all_with_key(it => it.gift, gift_id).to_list()
  var uses = List<Use>()
  for at, (id, purchase) in users {
    invariant every it in uses {
      db.purchases.row(it.purchase_id) is some(saved) and is_use(saved, gift_id, it)
    }

    invariant uses.sum(it => it.amount.units)
      == users[..at].sum(it => it.1.pence_spent(gift_id, none))
        + users[..at].sum(it => pence_from(it.1.sources, gift_id))

    uses.append(uses_in(id, purchase, gift_id))
  }

  proof users_are_all(db, users, gift_id)
  uses.retain(it => it.amount != 0)
  uses.sorted_by(it => match it.kind {
    :paid(day) | :refunded(day) => (false, "{day}")
    :set_aside => (true, "")
  })
}

fn uses_in(purchase_id: Text, purchase: Purchase, gift_id: Str) -> List<Use> {
  claim every it in result {
    it.purchase_id == purchase_id and is_use(purchase, gift_id, it)
  }

  claim result.sum(it => it.amount.units)
    == purchase.pence_spent(gift_id, none) + pence_from(purchase.sources, gift_id)

  set_aside = Use {
    purchase_id,
    title: purchase.proposal.title,
    purpose: purchase.proposal.purpose,
    kind: :set_aside,
    amount: amount_from(purchase.sources, gift_id),
  }

  var uses: List<Use> = [set_aside]
  for at, bill in purchase.bills {
    invariant every it in uses {
      it.purchase_id == purchase_id and is_use(purchase, gift_id, it)
    }

    invariant uses.sum(it => it.amount.units)
      == set_aside.amount.units + purchase.bills[..at].sum(it => it.pence_spent(gift_id, none))

    uses.push(Use {
      ..set_aside,
      kind: :paid(bill.payment.paid_on),
      amount: amount_from(bill.sources, gift_id),
    })

    uses.append(bill.refunds.map(it => Use {
      ..set_aside,
      kind: :refunded(it.repayment.refunded_on),
      amount: -amount_from(it.shares, gift_id),
    }))
  }

  uses
}

// The purchases that don't draw on a gift have spent none of it.
pub proof fn users_are_all(db: State, users: [(Text, Purchase)], gift_id: Text) {
  require users.all_distinct(it => it.0)
  require every (id, it) in users { identical(db.purchases.row(id), some(it)) }
  require every (id, purchase) in db.purchases.entries() {
    if purchase.draws_on(gift_id) {
      any it in users { it.0 == id }
    }
  }

  claim every day: time.Date? {
    users.sum(it => it.1.pence_spent(gift_id, day)) == spent_before(db, gift_id, day)
  }

  claim users.sum(it => pence_from(it.1.sources, gift_id))
    == db.purchases.entries().sum(((_, it)) => pence_from(it.sources, gift_id))

  sums.equal(
    users,
    it => it.0,
    it => pence_from(it.1.sources, gift_id),
    db.purchases.entries(),
    it => it.0,
    it => pence_from(it.1.sources, gift_id),
  )
  prove every day: time.Date? {
    users.sum(it => it.1.pence_spent(gift_id, day)) == spent_before(db, gift_id, day)
  } by {
    sums.equal(
      users,
      it => it.0,
      it => it.1.pence_spent(gift_id, day),
      db.purchases.entries(),
      it => it.0,
      it => it.1.pence_spent(gift_id, day),
    )
  }
}
