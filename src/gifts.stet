// Reading the gifts, and what became of each.
import fields
import time
import server/backend { User }
import ../share/gift { Balance, Gift }
import ../share/money { Pounds }
import ./access
import ./balances { Use }
import ./minutes { Entry }
import ./state { State }

pub data GiftRow {
  key id: Text,
  title: Text,
  received_on: time.Date,
  purposes: Text,
  given: Pounds,
  spent: Pounds,
  set_aside: Pounds,
  free: Pounds,
}

pub GiftRow is fields.Fields

pub data GiftPage { id: Text, gift: Gift, balance: Balance, uses: List<Use>, history: List<Entry> }

export query list(_: User, db: State) -> List<GiftRow> {
  each_balance = balances.of_each_gift(db)
  db.gifts.all().reversed().map(row => {
    (id, gift) = (row.key(), row.value().details)
    balance = each_balance.get(id) else panic("every gift has a balance")
    GiftRow {
      id,
      title: gift.title,
      received_on: gift.received_on,
      purposes: gift.scope.describe(),
      given: balance.given,
      spent: balance.spent,
      set_aside: balance.set_aside,
      free: balance.free(),
    }
  })
}

export query one(_: User, db: State, id: Text) -> GiftPage {
  (gift, uses) = (access.gift(db, id), balances.uses_of(db, id))
  GiftPage {
    id,
    gift,
    balance: balances.of_gift(gift.amount, uses),
    uses,
    history: minutes.about(db, id),
  }
}
