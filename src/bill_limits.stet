// What a bill's date limits it to: what each gift held by then, and what had been approved.
import time
import ../share/money { Pounds, pounds }
import ./balances
import ./book { Pot }
import ./calendar
import ./money_rules { given, spent_before }
import ./purchase { Purchase }
import ./state { State }
import ./timeline { is_before }

// The most that a bill of this date can take from a gift, without overdrawing it then or since.
pub fn room_in(db: State, gift_id: Text, date: time.Date) -> Pounds {
  claim result <= 0 or db.had_arrived(gift_id, by: date)
  claim result <= 0 or every day: time.Date? {
    if is_before(date, day) {
      spent_before(db, gift_id, day) + result.units <= given(db, gift_id)
    }
  }

  room(db, gift_id, date, () => balances.most_paid_out(db, gift_id, date))
}

// The same for the gift of each pot, in one reading of the bills.
pub fn room_in_each(db: State, pots: [Pot], date: time.Date) -> List<Pounds> {
  paid_out = balances.most_paid_out_of_each(db, date)
  pots.map(pot => room(db, pot.gift_id, date, () => paid_out.get(pot.gift_id) else 0))
}

inline fn room(db: State, gift_id: Text, date: time.Date, most_paid_out: fn() -> Pounds) -> Pounds {
  gift = db.gifts.get(gift_id)?.details else panic("a source or a pot is one of the gifts")
  if gift.received_on > date { 0 } else { gift.amount - most_paid_out() }
}

// Why a bill of this amount hadn't been approved by its date, or none if it had.
pub fn approval_refusal(purchase: Purchase, amount: Pounds, date: time.Date) -> Text? {
  claim result is not none or every day: time.Date? {
    if is_before(date, day) {
      purchase.pence_paid(day) + amount.units <= purchase.pence_approved(day)
    }
  }

  if purchase.decision is some(decision) and date < calendar.date_at(decision.at) {
    return "That's before the trustees approved it."
  }

  most = purchase.room_from(date)
  if amount <= most { return none }
  "A bill of that date can be for {pounds(most)} at most. It can't rely on a later refund or increase."
}
