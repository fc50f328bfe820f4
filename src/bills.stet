// Paying an approved purchase, which fixes its sources for good.
import calls { Seen }
import server/backend { Tx, User }
import ../share/money { Amount, Pounds, pounds }
import ../share/proposal { Payment }
import ./access
import ./book { Book, open_proposals }
import ./calendar
import ./forecast { Line }
import ./minutes
import ./money_rules { is_sound }
import ./purchase { pence_from, Purchase, Source, total_pence }
import ./sources
import ./state { State }

// What the treasurer had in front of them. If the sources have moved since, they're asked again.
pub data Bill { id: Text, sources: List<Line> }

// `squeezed` is the open proposals that could no longer be afforded, and by how much.
pub data Outlook { sources: List<Line>, squeezed: List<Line> }

export query preview(user: User, db: State, id: Text, amount: Amount) -> Outlook {
  purchase = access.purchase_to(db, user, id, :pay)
  used = first_part(purchase.sources, amount)
  book = Book.of(db)
  Outlook {
    sources: sources.lines(db, used),
    squeezed: forecast.squeezed(book, book.paying(id, used), open_proposals(db)),
  }
}

export mutation pay(user: User, edit db: State, edit tx: Tx, seen: Seen<Bill>, payment: Payment) {
  claim if succeeds and is_sound(old db) { is_sound(db) }

  id = seen.value.id
  purchase = access.purchase_to(db, user, id, :pay)
  seen.check_unchanged(Bill { id, sources: sources.lines(db, purchase.sources) })
  check_payment(purchase, payment, tx.now)

  used = first_part(purchase.sources, payment.amount)
  before = Book.of(db)
  db.purchases.put(id, Purchase { ..purchase, stage: :paid, payment, sources: used })

  (title, gifts) = (purchase.proposal.title, sources.lines(db, used))
  text = "marked “{title}” as paid, with {sources.describe(gifts)}."
  minutes.write(edit db, edit tx, text, sources.subjects(id, sources.lines(db, purchase.sources)))
  sources.use_what_is_freed(edit db, edit tx, before, "now that “{title}” is paid")
}

fn check_payment(purchase: Purchase, payment: Payment, now: Moment) {
  cost = purchase.proposal.cost
  if payment.amount > cost {
    fail calls.invalid(
      "The trustees approved {pounds(cost)}. The rest needs a purchase of its own.",
      field: "amount",
    )
  }

  if payment.paid_on > calendar.date_at(now) {
    fail calls.invalid("That date is still to come.", field: "paid_on")
  }

  if purchase.decision is some(decision) and payment.paid_on < calendar.date_at(decision.at) {
    fail calls.invalid("That's before the trustees approved it.", field: "paid_on")
  }
}

// A bill that's less than was approved takes its first sources, so that the gifts with the most
// purposes get their money back.
fn first_part(set_aside: [Source], amount: Pounds) -> List<Source> {
  proved require amount > 0
  claim total_pence(result) == min(amount.units, total_pence(set_aside))
  claim every id: Text { pence_from(result, id) <= pence_from(set_aside, id) }

  var used = List<Source>(), wanted = amount
  for at, source in set_aside {
    invariant total_pence(used) == min(amount.units, total_pence(set_aside[..at]))
    invariant wanted.units == amount.units - total_pence(used)
    invariant every id: Text { pence_from(used, id) <= pence_from(set_aside[..at], id) }

    part = Amount.of(min(wanted, source.amount)) else break
    used.push(Source { ..source, amount: part })
    wanted -= part
  }

  used
}
