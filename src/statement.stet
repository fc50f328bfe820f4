// The year's statement of each gift, for the church council and the independent examiner.
import calls
import fields
import time
import server/backend { Now, User }
import ../share/money { Pounds }
import ./calendar
import ./purchase { Flow }
import ./sources
import ./state { State }

pub data GiftYear {
  key id: Text,
  title: Text,
  purposes: Text,
  brought_forward: Pounds = 0,
  received: Pounds = 0,
  spent: Pounds = 0,
  refunded: Pounds = 0,
  carried_forward: Pounds = 0,
}

pub GiftYear is fields.Fields

pub data PaidBill {
  key id: Text,
  purchase_id: Text,
  paid_on: time.Date,
  title: Text,
  purpose: Text,
  reference: Text,
  sources: Text,
  amount: Pounds,
}

pub PaidBill is fields.Fields

pub data RefundedBill {
  key id: Text,
  purchase_id: Text,
  refunded_on: time.Date,
  title: Text,
  bill_paid_on: time.Date,
  reason: Text,
  shares: Text,
  amount: Pounds,
}

pub RefundedBill is fields.Fields

// A year goes by the calendar year that it starts in. `years` is those that have a statement.
pub data Statement {
  year: Int,
  years: List<Int>,
  gifts: List<GiftYear>,
  bills: List<PaidBill>,
  refunds: List<RefundedBill>,
}

export query for_year(_: User, db: State, now: Now, wanted: Int?) -> Statement {
  this_year = calendar.year_of(calendar.date_at(now))
  (year, years) = (wanted else this_year, years_in_use(db, this_year))
  if not years.has(year) {
    fail calls.not_found("Nothing was given, spent or refunded in that year.")
  }

  Statement {
    year,
    years,
    gifts: gifts_in(db, year),
    bills: bills_in(db, year),
    refunds: refunds_in(db, year),
  }
}

fn all_flows(db: State) -> List<Flow> { db.purchases.all().values().flat_map(it => it.flows()) }

// The newest is first.
fn years_in_use(db: State, this_year: Int) -> List<Int> {
  received = db.gifts.all().map(row => row.value().details.received_on)
  var years: List<Int> = [this_year]
  for day in received + all_flows(db).map(it => it.on) {
    if not years.has(calendar.year_of(day)) { years.push(calendar.year_of(day)) }
  }

  years.sorted().reversed()
}

// Leaves out a gift that was used up before the year, or came after it.
fn gifts_in(db: State, year: Int) -> List<GiftYear> {
  var gifts = Map<Text, GiftYear>()
  for id, saved in db.gifts.all().to_map() {
    gift = saved.details
    var line = GiftYear { id, title: gift.title, purposes: gift.scope.describe() }
    received_in = calendar.year_of(gift.received_on)
    if received_in < year { line.brought_forward = gift.amount }
    if received_in == year { line.received = gift.amount }
    gifts[id] = line
  }

  for flow in all_flows(db) {
    dated_in = calendar.year_of(flow.on)
    edit line = gifts.get(flow.gift_id) else panic("a gift stays while it's a source")
    if dated_in < year { line.brought_forward -= flow.amount }
    if dated_in == year and flow.amount > 0 { line.spent += flow.amount }
    if dated_in == year and flow.amount < 0 { line.refunded -= flow.amount }
  }

  active = gifts.values()
    .filter(it => [it.brought_forward, it.received, it.spent, it.refunded].any(sum => sum != 0))
  active.map(it => GiftYear {
    ..it,
    carried_forward: it.brought_forward + it.received - it.spent + it.refunded,
  })
}

fn bills_in(db: State, year: Int) -> List<PaidBill> {
  var bills = List<PaidBill>()
  for purchase_id, purchase in db.purchases.all().to_map() {
    for number, bill in purchase.bills {
      if calendar.year_of(bill.payment.paid_on) != year { continue }
      bills.push(PaidBill {
        id: "{purchase_id}/{number}",
        purchase_id,
        paid_on: bill.payment.paid_on,
        title: purchase.proposal.title,
        purpose: purchase.proposal.purpose,
        reference: bill.payment.reference,
        sources: sources.describe(sources.lines(db, bill.sources)),
        amount: bill.payment.amount,
      })
    }
  }

  bills.sorted_by(it => it.paid_on)
}

fn refunds_in(db: State, year: Int) -> List<RefundedBill> {
  var refunds = List<RefundedBill>()
  for purchase_id, purchase in db.purchases.all().to_map() {
    for number, bill in purchase.bills {
      for at, refund in bill.refunds {
        if calendar.year_of(refund.repayment.refunded_on) != year { continue }
        refunds.push(RefundedBill {
          id: "{purchase_id}/{number}/{at}",
          purchase_id,
          refunded_on: refund.repayment.refunded_on,
          title: purchase.proposal.title,
          bill_paid_on: bill.payment.paid_on,
          reason: refund.repayment.reason,
          shares: sources.describe_return(sources.lines(db, refund.shares)),
          amount: refund.repayment.amount,
        })
      }
    }
  }

  refunds.sorted_by(it => it.refunded_on)
}
