// What has become of each gift.
import time
import ../share/gift { Balance }
import ../share/money { Pounds }
import ../share/proposal { Stage }
import ./money_rules
import ./purchase { amount_from, pence_from }
import ./state { State }
import ./sums

// By gift id.
pub fn of_each_gift(db: State) -> Map<Text, Balance> {
  var balances = Map<Text, Balance>()
  for row in db.gifts.all() {
    balances[row.key()] = Balance { given: row.value().details.amount }
  }

  for purchase in db.purchases.all().values() {
    for source in purchase.sources {
      edit balance = balances.get(source.gift_id) else panic("a gift stays while it's a source")
      if purchase.stage is :paid {
        balance.spent += source.amount
      } else {
        balance.set_aside += source.amount
      }
    }
  }

  balances
}

// One purchase's share of a gift.
pub data Use {
  key purchase_id: Text,
  title: Text,
  purpose: Text,
  stage: Stage,
  paid_on: time.Date?,
  amount: Pounds,
}

pub spec fn is_use(db: State, gift_id: Str, it: Use) -> Bool {
  db.purchases.row(it.purchase_id) is some(purchase)
    and purchase.draws_on(gift_id)
    and it.stage == purchase.stage
    and it.purpose == purchase.proposal.purpose
    and it.paid_on == purchase.payment?.paid_on
    and it.amount.units == pence_from(purchase.sources, gift_id)
}

// The paid ones come first, in the order that they were paid.
pub fn uses_of(db: State, gift_id: Str) -> List<Use> {
  claim result.all_distinct(it => it.purchase_id)
  claim every it in result { is_use(db, gift_id, it) }
  claim every id: Text {
    if db.purchases.row(id) is some(purchase) and purchase.draws_on(gift_id) {
      any it in result { it.purchase_id == id }
    }
  }

  uses = db.purchases.all_with_key(it => it.gift, gift_id).to_map().map((id, purchase) => Use {
    purchase_id: id,
    title: purchase.proposal.title,
    purpose: purchase.proposal.purpose,
    stage: purchase.stage,
    paid_on: purchase.payment?.paid_on,
    amount: amount_from(purchase.sources, gift_id),
  })

  uses.sorted_by(it => (it.paid_on is none, it.paid_on.map(day => "{day}") else ""))
}

// The uses that are fixed for good.
pub fn bills_of(db: State, gift_id: Str) -> List<Use> {
  claim result.sum(it => it.amount.units) == money_rules.spent(db, gift_id)
  claim every it in result { it.stage is :paid and is_use(db, gift_id, it) }
  claim every id: Text {
    if db.purchases.row(id) is some(bill) and bill.stage is :paid and bill.draws_on(gift_id) {
      any it in result { it.purchase_id == id }
    }
  }

  bills = uses_of(db, gift_id).filter(it => it.stage is :paid)
  proof sums.equal(
    bills,
    it => it.purchase_id,
    it => it.amount.units,
    db.purchases.entries(),
    it => it.0,
    it => if it.1.stage is :paid { pence_from(it.1.sources, gift_id) } else { 0 },
  )
  bills
}

pub fn of_gift(given: Pounds, uses: [Use]) -> Balance {
  Balance {
    given,
    spent: uses.filter(it => it.stage is :paid).sum(it => it.amount),
    set_aside: uses.filter(it => it.stage is :approved).sum(it => it.amount),
  }
}
