// What has become of each gift.
import time
import ../share/gift { Balance }
import ../share/money { Pounds }
import ../share/proposal { Stage }
import ./purchase { amount_from }
import ./state { State }

// By gift id.
pub fn of_each_gift(db: State) -> Map<Text, Balance> {
  var balances = Map<Text, Balance>()
  for row in db.gifts.all() {
    balances[row.key()] = Balance { given: row.value().details.amount }
  }

  for purchase in db.purchases.all().values() {
    for source in purchase.sources {
      edit balance = balances.get_or_insert(source.gift_id, Balance {})
      if purchase.stage is :paid {
        balance.spent += source.amount
      } else {
        balance.set_aside += source.amount
      }
    }
  }

  balances
}

// One purchase's share of a gift.
pub data Use {
  key purchase_id: Text,
  title: Text,
  purpose: Text,
  stage: Stage,
  paid_on: time.Date?,
  amount: Pounds,
}

// The paid ones come first, in the order that they were paid.
pub fn uses_of(db: State, gift_id: Str) -> List<Use> {
  uses = db.purchases.all_with_key(it => it.gift, gift_id).to_map().map((id, purchase) => Use {
    purchase_id: id,
    title: purchase.proposal.title,
    purpose: purchase.proposal.purpose,
    stage: purchase.stage,
    paid_on: purchase.payment?.paid_on,
    amount: amount_from(purchase.sources, gift_id),
  })

  uses.sorted_by(it => (it.paid_on is none, it.paid_on.map(day => "{day}") else ""))
}

pub fn of_gift(given: Pounds, uses: [Use]) -> Balance {
  Balance {
    given,
    spent: uses.filter(it => it.stage is :paid).sum(it => it.amount),
    set_aside: uses.filter(it => it.stage is :approved).sum(it => it.amount),
  }
}
