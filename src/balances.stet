// What has become of each gift.
import time
import ../share/gift { Balance }
import ../share/money { Pounds }
import ../share/proposal { Stage }
import ./purchase { amount_from, Purchase, Source }
import ./state { State }

// By gift id.
pub fn of_each_gift(db: State) -> Map<Text, Balance> {
  var balances = Map<Text, Balance>()
  for row in db.gifts.all() {
    balances[row.key()] = Balance { given: row.value().details.amount }
  }

  for purchase in db.purchases.all().values() {
    for gift_id in Set.of(purchase.gift_ids()) {
      edit balance = balances.get(gift_id) else panic("a gift stays while it's a source")
      balance.spent += purchase.spent_from(gift_id)
      balance.set_aside += amount_from(purchase.sources, gift_id)
    }
  }

  balances
}

pub fn of_gift(db: State, gift_id: Str, given: Pounds) -> Balance {
  users = db.purchases.all_with_key(it => it.gift, gift_id).values()
  Balance {
    given,
    spent: users.sum(it => it.spent_from(gift_id)),
    set_aside: users.sum(it => amount_from(it.sources, gift_id)),
  }
}

// A bill that a gift has helped to pay.
pub data Outlay { title: Text, purpose: Text, paid_on: time.Date }

pub fn bills_of(db: State, gift_id: Str) -> List<Outlay> {
  users = db.purchases.all_with_key(it => it.gift, gift_id).values()
  users
    .flat_map(purchase => {
      bills = purchase.bills.filter(bill => amount_from(bill.sources, gift_id) > 0)
      (title, purpose) = (purchase.proposal.title, purchase.proposal.purpose)
      bills.map(bill => Outlay { title, purpose, paid_on: bill.payment.paid_on })
    })
    .sorted_by(it => it.paid_on)
}

pub type UseKind = paid(on: time.Date) | set_aside

// A gift's share of one bill, or of what's set aside for one purchase.
pub data Use {
  purchase_id: Text,
  title: Text,
  purpose: Text,
  stage: Stage,
  kind: UseKind,
  amount: Pounds,
}

// What has been paid comes first, in the order of its dates.
pub fn uses_of(db: State, gift_id: Str) -> List<Use> {
  var uses = List<Use>()
  for purchase_id, purchase in db.purchases.all_with_key(it => it.gift, gift_id).to_map() {
    (title, purpose, stage) = (purchase.proposal.title, purchase.proposal.purpose, purchase.stage)
    for (kind, sources) in shares_in(purchase) {
      amount = amount_from(sources, gift_id)
      if amount > 0 {
        uses.push(Use { purchase_id, title, purpose, stage, kind, amount })
      }
    }
  }

  uses.sorted_by(it => match it.kind {
    :paid(day) => (false, "{day}")
    :set_aside => (true, "")
  })
}

fn shares_in(purchase: Purchase) -> List<(UseKind, List<Source>)> {
  purchase.bills.map(it => (UseKind.paid(it.payment.paid_on), it.sources))
    + [(UseKind.set_aside, purchase.sources)]
}
