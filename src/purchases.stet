// Reading purchases, and how each would be paid for or was.
import fields
import time
import server/backend { User }
import ../share/money { Pounds }
import ../share/proposal { Proposal, Stage }
import ./access
import ./book { Book, Commitment }
import ./calendar
import ./forecast { Forecast, forecast, Line }
import ./minutes
import ./minutes { Entry }
import ./purchase { Purchase }
import ./state { State }

pub data PurchaseRow {
  key id: Text,
  title: Text,
  purpose: Text,
  proposed_on: time.Date,
  stage: Stage,
  amount: Pounds,    // what was paid, or else what was asked for
  short_by: Pounds,  // 0 unless it's open and can't be afforded
}

pub PurchaseRow is fields.Fields

export query list(_: User, db: State) -> List<PurchaseRow> {
  book = Book.of(db)
  db.purchases.all().reversed().map(row => summary(book, row.key(), row.value()))
}

fn summary(book: Book, id: Str, purchase: Purchase) -> PurchaseRow {
  proposal = purchase.proposal
  PurchaseRow {
    id,
    title: proposal.title,
    purpose: proposal.purpose,
    proposed_on: calendar.date_at(purchase.proposed_at),
    stage: purchase.stage,
    amount: purchase.payment?.amount else proposal.cost,
    short_by: if purchase.stage is :open {
      book.adding(Commitment(id, proposal)).shortfall()
    } else {
      0
    },
  }
}

pub data PurchasePage {
  id: Text,
  proposal: Proposal,
  stage: Stage,
  proposer: Text,
  proposed_on: time.Date,
  forecast: Forecast?,  // while it's open
  sources: List<Line>,  // once it's approved
  history: List<Entry>,
}

export query one(_: User, db: State, id: Text) -> PurchasePage {
  purchase = access.purchase(db, id)
  book = Book.of(db)
  PurchasePage {
    id,
    proposal: purchase.proposal,
    stage: purchase.stage,
    proposer: db.name_of(purchase.proposer_id),
    proposed_on: calendar.date_at(purchase.proposed_at),
    forecast: if purchase.stage is :open {
      forecast(book, Commitment(id, purchase.proposal))
    } else {
      none
    },
    sources: source_lines(db, purchase),
    history: minutes.about(db, id),
  }
}

fn source_lines(db: State, purchase: Purchase) -> List<Line> {
  purchase.sources.map(it => Line {
    id: it.gift_id,
    title: access.gift(db, it.gift_id).title,
    amount: it.amount,
  })
}
