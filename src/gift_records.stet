// The treasurer's work on gifts: recording one, and putting a mistake right.
import calls { Edit, Seen }
import time
import server/backend { Tx, User }
import ../share/gift { Gift }
import ../share/money { pounds }
import ../share/scope { Purposes }
import ../share/wording { listing }
import ./access
import ./balances
import ./book { Book, nothing_short_covers }
import ./calendar
import ./minutes
import ./money_rules { are_bills_sound, is_sound }
import ./sources { only_adds_minutes, only_unpaid_moved }
import ./state { SavedGift, State }

export mutation record(user: User, edit db: State, edit tx: Tx, gift: Gift) -> Text {
  claim if succeeds and is_sound(old db) { is_sound(db) }

  access.permit(db, user, :keep_gifts)
  saved = checked(db, gift, tx.now)
  id = tx.new_id()
  before = Book.of(db)
  db.gifts.insert(id, SavedGift { details: saved })
  minutes.write(edit db, edit tx, "recorded the gift {describe(saved)}.", [:gift(id)])
  rearrange(edit db, edit tx, before, "now that “{saved.title}” has been given")
  id
}

export mutation correct(
  user: User,
  edit db: State,
  edit tx: Tx,
  id: Text,
  change: Edit<Gift>,
) -> Gift {
  claim if succeeds and is_sound(old db) { is_sound(db) }

  // The store's rule of dates is proved from this.
  claim if succeeds
      and db.gifts.row(id) is some(saved)
      and (old db).gifts.row(id) is some(earlier) {
    saved.details.received_on <= earlier.details.received_on or every key: Text {
      db.purchases.row(key) is not some(purchase) or every bill in purchase.bills {
        if bill.draws_on(id) { saved.details.received_on <= bill.payment.paid_on }
      }
    }
  }

  claim if succeeds {
    only_unpaid_moved(old db, db) and db.gifts.differs_only_at((old db).gifts, id)
  }

  access.permit(db, user, :keep_gifts)
  was = access.gift(db, id)
  now = checked(db, change.over(was), tx.now)
  if now == was { return now }
  check_paid_bills(db, id, now)
  if now.received_on > was.received_on { check_came_in_time(db, id, now.received_on) }

  before = Book.of(db)
  db.gifts.put(id, SavedGift { details: now })
  minutes.write(edit db, edit tx, "corrected the gift “{was.title}”: {differences(was, now)}.", [
    :gift(id),
  ])
  rearrange(edit db, edit tx, before, "now that “{now.title}” has been corrected")
  now
}

pub data ShownGift { id: Text, gift: Gift }

export mutation remove(user: User, edit db: State, edit tx: Tx, seen: Seen<ShownGift>) {
  claim if succeeds and is_sound(old db) { is_sound(db) }

  access.permit(db, user, :keep_gifts)
  id = seen.value.id
  gift = access.gift(db, id)
  seen.check_unchanged(ShownGift { id, gift })
  if balances.bills_of(db, id).first() is some(bill) {
    fail calls.invalid("This gift has paid for “{bill.title}”, so it has to stay.")
  }

  before = Book.of(db)
  prove every (_, it) in db.purchases.entries() {
    every bill in it.bills { not bill.draws_on(id) }
  }

  prove every day: time.Date? { money_rules.spent_before(db, id, day) == 0 }
  db.gifts.remove(id)
  db.givers.remove(id)
  minutes.write(edit db, edit tx, "removed the gift {describe(gift)}.")
  rearrange(edit db, edit tx, before, "now that “{gift.title}” has been removed")
}

// A bill's sources are fixed, so the gift has to cover what it paid on each day, and to allow the
// purpose of whatever hasn't come back.
fn check_paid_bills(db: State, id: Str, gift: Gift) {
  claim succeeds
    == ((every day: time.Date? { money_rules.spent_before(db, id, day) <= gift.amount.units })
      and every key: Text {
        db.purchases.row(key) is not some(purchase) or every bill in purchase.bills {
          if bill.pence_spent(id, none) > 0 { gift.scope.allows(purchase.proposal.purpose) }
        }
      })

  bills = balances.bills_of(db, id)
  spent = balances.most_paid_out(db, id)
  if gift.amount < spent {
    is_refunded = balances.uses_of(db, id).any(it => it.kind is :refunded(_))
    even_so = if is_refunded { ", whatever came back afterwards" } else { "" }
    fail calls.invalid(
      "{pounds(spent)} of this gift has already been spent{even_so}.",
      field: "amount",
    )
  }

  if bills.first_where(it => not gift.scope.allows(it.purpose) and it.bill.has_spent(id))
      is some(bill) {
    fail calls.invalid("This gift has paid for “{bill.title}”, so it has to allow {bill.purpose}.")
  }
}

fn check_came_in_time(db: State, id: Str, received_on: time.Date) {
  claim succeeds == every key: Text {
    db.purchases.row(key) is not some(purchase) or every bill in purchase.bills {
      if bill.draws_on(id) { received_on <= bill.payment.paid_on }
    }
  }

  for outlay in balances.bills_of(db, id) {
    paid_on = outlay.bill.payment.paid_on
    if paid_on < received_on {
      fail calls.invalid(
        "This gift paid for “{outlay.title}” on {paid_on}, so it had arrived by then.",
        field: "received_on",
      )
    }
  }
}

// Follows a change to the gifts. Failing here undoes that change.
fn rearrange(edit db: State, edit tx: Tx, before: Book, why: Str) {
  claim if succeeds and are_bills_sound(old db) { is_sound(db) }
  claim if succeeds {
    only_unpaid_moved(old db, db) and only_adds_minutes(old db, db, tx.user_id)
  }

  after = Book.of(db).rearranged()
  proof nothing_short_covers(after.pots, after.commitments)
  if after.shortfall() > 0 {
    titles = after.commitments.filter(it => after.tight.has(it.purpose)).map(it => "“{it.title}”")
    fail calls.invalid(
      "That would leave the chapel {pounds(after.shortfall())} short of what's approved for {listing(titles, "and")}. Withdraw or close a purchase first."
    )
  }

  sources.save(edit db, edit tx, before, after, why)
}

// Returns the gift as it's to be saved, with each of its purposes once and in the usual order.
fn checked(db: State, gift: Gift, now: Moment) -> Gift {
  // Tidying never widens or narrows what was given.
  claim if succeeds {
    result == Gift { ..gift, scope: result.scope } and every purpose in result.scope.named() {
      gift.scope.named().has(purpose) and db.has_purpose(purpose)
    }
  }

  claim if succeeds {
    every purpose in gift.scope.named() { result.scope.named().has(purpose) }
  }

  if gift.received_on > calendar.date_at(now) {
    fail calls.invalid(
      "Record a gift once it has arrived. That date is still to come.",
      field: "received_on",
    )
  }

  :only(chosen) = gift.scope else return gift
  for purpose in chosen { access.check_purpose(db, purpose) }
  in_order = db.purposes.all().values().filter(it => chosen.has(it))
  Gift { ..gift, scope: :only(Purposes.of(in_order) else panic("each was just found")) }
}

fn describe(gift: Gift) -> Text {
  "“{gift.title}”, {pounds(gift.amount)} for {gift.scope.describe()}"
}

fn differences(was: Gift, now: Gift) -> Text {
  var changes = List<Text>()
  if now.title != was.title { changes.push("it's now called “{now.title}”") }
  if now.amount != was.amount {
    changes.push("it's {pounds(now.amount)}, not {pounds(was.amount)}")
  }

  if now.scope != was.scope {
    changes.push("it's for {now.scope.describe()}, not {was.scope.describe()}")
  }

  if now.received_on != was.received_on {
    changes.push("it came on {now.received_on}, not {was.received_on}")
  }

  if now.note != was.note { changes.push("its notes have changed") }
  changes.join("; ")
}
