// The warning that one late bill would cost another its date. The book can't know which cheques
// have been written, so it asks of each purchase whether one bill of that date could finish it.
import time
import ../share/money { Pounds }
import ../share/scope { Purpose }
import ./bill_limits { approval_refusal, room_in_each }
import ./book { Book, Commitment }
import ./forecast { Line }
import ./funding/arrangement { Fund, Need }
import ./funding/search
import ./purchase { Purchase }
import ./state { State }

// The other purchases that could be finished on this date in `before` but not in `after`, which is
// the same book once it has paid a bill of that date for `purchase_id`.
pub fn crowded_out(
  db: State,
  before: Book,
  after: Book,
  purchase_id: Str,
  date: time.Date,
) -> List<Line> {
  // This much of each pot was given or refunded after the date. The bill takes none of it, so it's
  // the same in both books. If there's none, then whatever is covered can be paid.
  room = room_in_each(db, before.pots, date)
  too_late = List.filled_by(room.size, f => before.pots[f].left - room[f])
  if too_late.all(it => it == 0) { return [] }

  (now, later) = (Pool(before, too_late), Pool(after, too_late))
  lost = before.commitments.filter(it => {
    it.purchase_id != purchase_id
      and not later.can_finish(it)
      and now.can_finish(it)
      and approval_refusal(saved(db, it), it.due, date) is none
  })

  lost.map(it => Line { id: it.purchase_id, title: it.title, amount: it.due })
}

fn saved(db: State, unpaid: Commitment) -> Purchase {
  db.purchases.get(unpaid.purchase_id) else panic("the book came from these rows")
}

// A book with the gifts of each scope added together, and the purchases of each purpose. That
// changes nothing that can be paid, and keeps the search small however large the book is.
type Pool {
  funds: List<Fund>,
  in_time: List<Int>,  // by fund
  due: Map<Purpose, Int>,
}
  claim @in_time.size == @funds.size

fn Pool.new(book: Book, too_late: [Pounds]) -> Pool {
  var pooled = Map<List<Purpose>, (Fund, Int)>(), due = Map<Purpose, Int>()
  for f, pot in book.pots {
    edit totals = pooled.get_or_insert(pot.scope.named(), (Fund { pence: 0, scope: pot.scope }, 0))
    totals.0.pence += pot.left.units
    totals.1 += (pot.left - too_late[f]).units
  }

  for it in book.commitments { due.get_or_insert(it.purpose, 0) += it.due.units }
  totals = pooled.values()
  Pool { funds: totals.map(it => it.0), in_time: totals.map(it => it.1), due }
}

// Whether what came in time can pay all of this commitment, and leave the others covered.
fn Pool.can_finish(self, unpaid: Commitment) -> Bool {
  bill = Need { pence: unpaid.due.units, purpose: unpaid.purpose }
  others = @due.map((purpose, pence) => Need {
    pence: if purpose == bill.purpose { pence - bill.pence } else { pence },
    purpose,
  })

  search.shares_among(@funds, @in_time, [bill] + others) is not none
}
