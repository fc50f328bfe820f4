// What has become of each gift.
import time
import ../share/gift { Balance }
import ../share/money { Pounds }
import ../share/proposal { Stage }
import ./money_rules { spent_before }
import ./purchase { amount_from, Purchase, Source }
import ./state { State }
import ./timeline { Movement, pence_before, takes_in }

// By gift id.
pub fn of_each_gift(db: State) -> Map<Text, Balance> {
  var balances = Map<Text, Balance>()
  for row in db.gifts.all() {
    balances[row.key()] = Balance { given: row.value().details.amount }
  }

  for purchase in db.purchases.all().values() {
    for flow in purchase.flows() {
      edit balance = balances.get(flow.gift_id) else panic("a gift stays while it's a source")
      balance.spent += flow.amount
    }

    for source in purchase.sources {
      edit balance = balances.get(source.gift_id) else panic("a gift stays while it's a source")
      balance.set_aside += source.amount
    }
  }

  balances
}

pub fn of_gift(given: Pounds, uses: [Use]) -> Balance {
  Balance {
    given,
    spent: uses.filter(it => it.kind is not :set_aside).sum(it => it.amount),
    set_aside: uses.filter(it => it.kind is :set_aside).sum(it => it.amount),
  }
}

// What a gift has paid towards these purchases, and had back.
pub fn movements_of(purchases: [(Text, Purchase)], gift_id: Str) -> List<Movement> {
  claim every day: time.Date? {
    pence_before(result, day) == purchases.sum(it => it.1.pence_spent(gift_id, day))
  }

  flows = purchases.flat_map(it => it.1.flows()).filter(it => it.gift_id == gift_id)
  flows.map(it => Movement { on: it.on, amount: it.amount })
}

// The most that a gift has had paid out of it, on this day or since. With no day, it's on any.
pub fn most_paid_out(db: State, gift_id: Str, from: time.Date? = none) -> Pounds {
  claim every day: time.Date? {
    if takes_in(day, from) { spent_before(db, gift_id, day) <= result.units }
  }

  claim any day: time.Date? {
    takes_in(day, from) and spent_before(db, gift_id, day) == result.units
  }

  users = db.purchases.all_with_key(it => it.gift, gift_id).to_list()
  timeline.peak(movements_of(users, gift_id), from)
}

// A bill that a gift has helped to pay.
pub data Outlay { title: Text, purpose: Text, paid_on: time.Date }

pub fn bills_of(db: State, gift_id: Str) -> List<Outlay> {
  users = db.purchases.all_with_key(it => it.gift, gift_id).values()
  users
    .flat_map(purchase => {
      bills = purchase.bills.filter(bill => amount_from(bill.sources, gift_id) > 0)
      (title, purpose) = (purchase.proposal.title, purchase.proposal.purpose)
      bills.map(bill => Outlay { title, purpose, paid_on: bill.payment.paid_on })
    })
    .sorted_by(it => it.paid_on)
}

pub type UseKind = paid(on: time.Date) | refunded(on: time.Date) | set_aside

// A gift's share of one bill or refund, or of what's set aside for one purchase. A refund's amount
// is negative.
pub data Use {
  purchase_id: Text,
  title: Text,
  purpose: Text,
  stage: Stage,
  kind: UseKind,
  amount: Pounds,
}

// What has been paid or refunded comes first, in the order of its dates.
pub fn uses_of(db: State, gift_id: Str) -> List<Use> {
  var uses = List<Use>()
  for purchase_id, purchase in db.purchases.all_with_key(it => it.gift, gift_id).to_map() {
    (title, purpose, stage) = (purchase.proposal.title, purchase.proposal.purpose, purchase.stage)
    for (kind, sources) in shares_in(purchase) {
      share = amount_from(sources, gift_id)
      amount = if kind is :refunded(_) { -share } else { share }
      if share > 0 {
        uses.push(Use { purchase_id, title, purpose, stage, kind, amount })
      }
    }
  }

  uses.sorted_by(it => match it.kind {
    :paid(day) | :refunded(day) => (false, "{day}")
    :set_aside => (true, "")
  })
}

fn shares_in(purchase: Purchase) -> List<(UseKind, List<Source>)> {
  purchase.bills.map(it => (UseKind.paid(it.payment.paid_on), it.sources))
    + purchase.bills
      .flat_map(it => it.refunds)
      .map(it => (UseKind.refunded(it.repayment.refunded_on), it.shares))
    + [(UseKind.set_aside, purchase.sources)]
}
