// The warning that one late bill would cost another its date. The book can't know which cheques
// have been written, so it asks of each purchase whether one bill of that date could finish it.
import time
import ../share/money { Pounds }
import ../share/scope { Purpose }
import ./balances
import ./book { Book, Commitment }
import ./calendar
import ./forecast { Line }
import ./funding/arrangement { Fund, Need }
import ./funding/search
import ./state { State }

// The other purchases that could be finished on this date in `before` but not in `after`, which is
// the same book once it has paid a bill of that date for `purchase_id`.
pub fn crowded_out(
  db: State,
  before: Book,
  after: Book,
  purchase_id: Str,
  date: time.Date,
) -> List<Line> {
  // The bill takes none of this, so it's the same in both books. If there's none, then whatever is
  // covered can be paid.
  too_late = too_late_for(db, before, date)
  if too_late.all(it => it == 0) { return [] }

  (now, later) = (Pool(before, too_late), Pool(after, too_late))
  lost = before.commitments.filter(it => {
    it.purchase_id != purchase_id
      and not later.can_finish(it)
      and now.can_finish(it)
      and was_approved_by(db, it, date)
  })

  lost.map(it => Line { id: it.purchase_id, title: it.title, amount: it.cost })
}

// How much of each pot a bill of this date can't have, since it was given or refunded afterwards.
fn too_late_for(db: State, book: Book, date: time.Date) -> List<Pounds> {
  paid_out = balances.most_paid_out_of_each(db, date)
  book.pots.map(pot => {
    gift = db.gifts.get(pot.gift_id)?.details else panic("a pot is one of the gifts")
    room = gift.amount - (paid_out.get(pot.gift_id) else 0)
    if gift.received_on > date { pot.left } else { pot.left - room }
  })
}

// Whether all that's left to pay could be billed then, without a later increase or refund.
fn was_approved_by(db: State, unpaid: Commitment, date: time.Date) -> Bool {
  purchase = db.purchases.get(unpaid.purchase_id) else panic("the book came from these rows")
  purchase.decision is some(decision)
    and calendar.date_at(decision.at) <= date
    and unpaid.cost <= purchase.room_from(date)
}

// A book with the gifts of each scope added together, and the purchases of each purpose. That
// changes nothing that can be paid, and keeps the search small however large the book is.
type Pool {
  funds: List<Fund>,
  in_time: List<Int>,  // by fund
  due: Map<Purpose, Int>,
}
  claim @in_time.size == @funds.size

fn Pool.new(book: Book, too_late: [Pounds]) -> Pool {
  var pooled = Map<List<Purpose>, (Fund, Int)>(), due = Map<Purpose, Int>()
  for f, pot in book.pots {
    edit totals = pooled.get_or_insert(pot.scope.named(), (Fund { pence: 0, scope: pot.scope }, 0))
    totals.0.pence += pot.left.units
    totals.1 += (pot.left - too_late[f]).units
  }

  for it in book.commitments { due.get_or_insert(it.purpose, 0) += it.cost.units }
  totals = pooled.values()
  Pool { funds: totals.map(it => it.0), in_time: totals.map(it => it.1), due }
}

// Whether what came in time can pay all of this commitment, and leave the others covered.
fn Pool.can_finish(self, unpaid: Commitment) -> Bool {
  bill = Need { pence: unpaid.cost.units, purpose: unpaid.purpose }
  others = @due.map((purpose, pence) => Need {
    pence: if purpose == bill.purpose { pence - bill.pence } else { pence },
    purpose,
  })

  search.shares_among(@funds, @in_time, [bill] + others) is not none
}
