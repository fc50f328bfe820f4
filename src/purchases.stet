// Reading purchases, and how each would be paid for or was.
import fields
import time
import server/backend { User }
import ../share/money { Pounds }
import ../share/proposal { Payment, Proposal, Repayment, Stage }
import ./access { Step }
import ./ballot { Ballot }
import ./book { Book, Commitment, open_proposals }
import ./calendar
import ./forecast { Forecast, forecast, Line, of_increase }
import ./minutes { Entry }
import ./purchase { Bill, Purchase }
import ./sources
import ./state { State }

pub data PurchaseRow {
  key id: Text,
  title: Text,
  purpose: Text,
  proposed_on: time.Date,
  stage: Stage,
  amount: Pounds,    // what it cost once it's Paid, or else what's approved or asked for
  short_by: Pounds,  // 0 unless it's open and can't be afforded
}

pub PurchaseRow is fields.Fields

export query list(_: User, db: State) -> List<PurchaseRow> {
  claim succeeds and every row in result {
    db.purchases.row(row.id) is some(saved) and is_told_right(Book.of(db), saved, row)
  }

  book = Book.of(db)
  db.purchases.all().reversed().to_list().map(((id, purchase)) => summary(book, id, purchase))
}

spec fn is_told_right(book: Book, purchase: Purchase, row: PurchaseRow) -> Bool {
  (row.short_by > 0)
    == (purchase.stage is :open and not book.can_afford(Commitment(row.id, purchase.proposal)))
}

fn summary(book: Book, id: Str, purchase: Purchase) -> PurchaseRow {
  claim result.id == id and is_told_right(book, purchase, result)

  proposal = purchase.proposal
  PurchaseRow {
    id,
    title: purchase.title(),
    purpose: proposal.purpose,
    proposed_on: calendar.date_at(purchase.proposed_at),
    stage: purchase.stage,
    amount: if purchase.stage is :paid { purchase.spent() } else { purchase.approved() },
    short_by: if purchase.stage is :open { book.short_by(Commitment(id, proposal)) } else { 0 },
  }
}

pub data RefundLine { repayment: Repayment, shares: List<Line> }

// `unrefunded` is the most that could still come back.
pub data BillLine {
  payment: Payment,
  sources: List<Line>,
  refunds: List<RefundLine>,
  unrefunded: Pounds,
}

pub data Totals { approved: Pounds, paid: Pounds, refunded: Pounds, left: Pounds }

pub data IncreaseLine { key id: Text, proposal: Proposal, stage: Stage, ballot: Ballot }

pub data PurchasePage {
  id: Text,
  title: Text,
  proposal: Proposal,
  stage: Stage,
  proposer: Text,
  proposed_on: time.Date,
  forecast: Forecast?,  // while it's open
  sources: List<Line>,  // what's set aside
  bills: List<BillLine>,
  totals: Totals?,  // once it's approved, unless it's withdrawn
  entries: Int,
  increased_by: Pounds,
  increases: List<IncreaseLine>,
  increase_of: Text?,
  ballot: Ballot,
  may: List<Step>,
  why_no_vote: Text?,
  history: List<Entry>,
}

export query one(user: User, db: State, id: Text) -> PurchasePage {
  claim if succeeds and db.purchases.row(id) is some(saved) and saved.stage is :open {
    result.forecast is some(told)
      and (told is :covered(_)) == Book.of(db).can_afford(Commitment(id, saved.proposal))
  }

  purchase = access.purchase(db, id)
  PurchasePage {
    id,
    title: purchase.title(),
    proposal: purchase.proposal,
    stage: purchase.stage,
    proposer: db.name_of(purchase.proposer_id),
    proposed_on: calendar.date_at(purchase.proposed_at),
    forecast: if purchase.stage is :open { forecast_of(db, id, purchase) } else { none },
    sources: sources.lines(db, purchase.sources),
    bills: purchase.bills.map(it => bill_line(db, it)),
    totals: totals(purchase),
    entries: purchase.entries(),
    increased_by: purchase.increased_by(),
    increases: db.increases_of(id).map((increase_id, it) => IncreaseLine {
      id: increase_id,
      proposal: it.proposal,
      stage: it.stage,
      ballot: Ballot.of(db, it, user.id),
    }),
    increase_of: purchase.increase_of,
    ballot: Ballot.of(db, purchase, user.id),
    may: Step.all.filter(step => access.step_refusal(db, user, purchase, step) is none),
    why_no_vote: access.step_refusal(db, user, purchase, :vote).map(it => Text(it)),
    history: minutes.about(db, id),
  }
}

fn forecast_of(db: State, id: Str, purchase: Purchase) -> Forecast {
  claim (result is :covered(_)) == Book.of(db).can_afford(Commitment(id, purchase.proposal))

  (book, wanted) = (Book.of(db), Commitment(id, purchase.proposal))
  parent_id = purchase.increase_of else return forecast(book, wanted, open_proposals(db))
  of_increase(book, parent_id, wanted, open_proposals(db))
}

fn bill_line(db: State, bill: Bill) -> BillLine {
  BillLine {
    payment: bill.payment,
    sources: sources.lines(db, bill.sources),
    refunds: bill.refunds.map(it => RefundLine {
      repayment: it.repayment,
      shares: sources.lines(db, it.shares),
    }),
    unrefunded: bill.unrefunded(),
  }
}

fn totals(purchase: Purchase) -> Totals? {
  if purchase.stage is not :approved | :part_paid | :paid { return none }
  Totals {
    approved: purchase.approved(),
    paid: purchase.paid(),
    refunded: purchase.refunded(),
    left: purchase.due(),
  }
}
