// Recording gifts, and seeing what became of each.
import calls
import fields
import time
import server/backend { Tx, User }
import ../share/gift { Balance, Gift }
import ../share/money { Pounds, pounds }
import ../share/scope { Purposes }
import ./access
import ./balances { Use }
import ./calendar
import ./minutes { Entry }
import ./state { SavedGift, State }

pub data GiftRow {
  key id: Text,
  title: Text,
  received_on: time.Date,
  purposes: Text,
  given: Pounds,
  spent: Pounds,
  set_aside: Pounds,
  free: Pounds,
}

pub GiftRow is fields.Fields

pub data GiftPage { id: Text, gift: Gift, balance: Balance, uses: List<Use>, history: List<Entry> }

export query list(_: User, db: State) -> List<GiftRow> {
  each_balance = balances.of_each_gift(db)
  db.gifts.all().reversed().map(row => {
    (id, gift) = (row.key(), row.value().details)
    balance = each_balance.get(id) else panic("every gift has a balance")
    GiftRow {
      id,
      title: gift.title,
      received_on: gift.received_on,
      purposes: gift.scope.describe(),
      given: balance.given,
      spent: balance.spent,
      set_aside: balance.set_aside,
      free: balance.free(),
    }
  })
}

export query one(_: User, db: State, id: Text) -> GiftPage {
  (gift, uses) = (access.gift(db, id), balances.uses_of(db, id))
  GiftPage {
    id,
    gift,
    balance: balances.of_gift(gift.amount, uses),
    uses,
    history: minutes.about(db, id),
  }
}

export mutation record(user: User, edit db: State, edit tx: Tx, gift: Gift) -> Text {
  access.permit(db, user, :keep_gifts)
  saved = checked(db, gift, tx.now)
  id = tx.new_id()
  db.gifts.insert(id, SavedGift { details: saved })
  minutes.write(edit db, edit tx, "recorded the gift {describe(saved)}.", [:gift(id)])
  id
}

// Returns the gift as it's to be saved, with each of its purposes once and in the usual order.
fn checked(db: State, gift: Gift, now: Moment) -> Gift {
  if gift.received_on > calendar.date_at(now) {
    fail calls.invalid(
      "Record a gift once it has arrived. That date is still to come.",
      field: "received_on",
    )
  }

  :only(chosen) = gift.scope else return gift
  for purpose in chosen { access.check_purpose(db, purpose) }
  in_order = db.purposes.all().values().filter(it => chosen.has(it))
  Gift { ..gift, scope: :only(Purposes.of(in_order) else panic("each was just found")) }
}

fn describe(gift: Gift) -> Text {
  "“{gift.title}”, {pounds(gift.amount)} for {gift.scope.describe()}"
}
