// What approving a purchase would do, as it's explained to the trustees before they vote.
import ../share/money { Pounds }
import ./book {
  Book, Commitment, covers, is_plan_for, is_within, nothing_short_covers, overrun, overrun_is_short,
  pence_short, raising_is_like_adding, suits,
}
import ./portions { first_part, without }
import ./purchase { amount_from, pence_from, Source, total_pence }

// An amount that belongs to a gift or a purchase, which `id` names.
pub data Line { key id: Text, title: Text, amount: Pounds }

spec fn total(lines: [Line]) -> Int { lines.sum(it => it.amount.units) }

// An unpaid purchase would take less from some gifts, and as much more from others.
pub data Move { key purchase_id: Text, title: Text, from: List<Line>, to: List<Line> }

// Why no rearrangement helps: only `gifts` may pay for these purposes, and `rivals`, which are
// already approved, can be paid from nothing else.
pub data Shortage { short_by: Pounds, purposes: List<Text>, gifts: List<Line>, rivals: List<Line> }

// `squeezed` is the other open proposals that could then no longer be afforded.
pub data Cover { sources: List<Line>, moves: List<Move>, squeezed: List<Line> = [] }

pub type Forecast = covered(Cover) | short(Shortage)

// It's called covered just if it can be afforded.
spec fn is_true_of(book: Book, wanted: Commitment, told: Forecast) -> Bool {
  match told {
    // The gifts that are shown may pay for it, and add up to its cost.
    :covered(cover) => book.can_afford(wanted)
      and total(cover.sources) == wanted.due.units
      and every line in cover.sources {
        any pot in book.pots { pot.gift_id == line.id and pot.scope.allows(wanted.purpose) }
      }

    // No rearrangement would be less short, and the figures that explain it add up.
    :short(why) => not book.can_afford(wanted)
      and (every plan: List<Commitment> {
        if is_plan_for(book.commitments + [wanted], plan) and is_within(book.pots, plan) {
          0 < why.short_by.units <= pence_short(plan)
        }
      })
      and if covers(book.pots, book.commitments) {
        why.short_by.units == wanted.due.units + total(why.rivals) - total(why.gifts)
      }
  }
}

pub fn forecast(book: Book, wanted: Commitment, proposals: [Commitment] = []) -> Forecast {
  claim is_true_of(book, wanted, result)

  after = book.adding(wanted)
  proof if covers(book.pots, book.commitments) {
    overrun_is_short(book.pots, book.commitments, book.commitments, after.tight)
  }

  if after.shortfall() > 0 { return :short(shortage(book, after)) }
  sources = after.newest().sources.map(it => gift_line(book, it.gift_id, it.amount))
  proof nothing_short_covers(after.pots, after.commitments)
  spec newest = after.commitments[book.commitments.size]
  prove total_pence(newest.sources) == wanted.due.units and newest.purpose == wanted.purpose
  prove total(sources) == total_pence(newest.sources) and suits(book.pots, newest)
  others = proposals.filter(it => it.purchase_id != wanted.purchase_id)
  :covered(Cover { sources, moves: moves(book, after), squeezed: squeezed(book, after, others) })
}

// An increase is as affordable as a purchase of its own would be. But once it's approved it's
// served along with its purchase, ahead of later ones, so its gifts and its moves may differ.
pub fn of_increase(
  book: Book,
  purchase_id: Str,
  wanted: Commitment,
  proposals: [Commitment] = [],
) -> Forecast {
  proved require book.commitments.all_distinct(it => it.purchase_id) and wanted.due > 0
  claim (result is :covered(_)) == book.can_afford(wanted)
  claim if covers(book.pots, book.commitments) { is_true_of(book, wanted, result) }

  was = book.commitment(purchase_id) else panic("an open increase is withdrawn with its purchase")
  if was.purpose != wanted.purpose { panic("an increase has its purchase's purpose") }
  alone = book.adding(wanted)
  if alone.shortfall() > 0 { return forecast(book, wanted) }

  after = book.raising(purchase_id, wanted.due)
  proof raising_is_like_adding(book, purchase_id, wanted, alone, after)
  proof nothing_short_covers(after.pots, after.commitments)
  now = after.commitment(purchase_id) else panic("it's in both books")
  added = first_part(without(now.sources, was.sources), wanted.due)
  prove now.purpose == wanted.purpose and now.due.units == was.due.units + wanted.due.units
  prove total_pence(now.sources) == now.due.units and suits(book.pots, now)
  prove every source in added { pence_from(now.sources, source.gift_id) > 0 }
  prove if covers(book.pots, book.commitments) { total_pence(added) == wanted.due.units }
  own_move = move_of(book, after, was, without(now.sources, added))
  others = proposals.filter(it => it.purchase_id != wanted.purchase_id)
  :covered(Cover {
    sources: added.map(it => gift_line(book, it.gift_id, it.amount)),
    moves: if own_move is some(move) { [move] + moves(book, after) } else { moves(book, after) },
    squeezed: squeezed(book, after, others),
  })
}

// The proposals that can be afforded in one book but not in the next, each with its shortfall.
pub fn squeezed(before: Book, after: Book, proposals: [Commitment]) -> List<Line> {
  claim result.map(it => it.id)
    == proposals
      .filter(it => before.can_afford(it) and not after.can_afford(it))
      .map(it => it.purchase_id)

  var lines = List<Line>()
  for proposal in proposals {
    short_by = after.short_by(proposal)
    if short_by > 0 and before.short_by(proposal) == 0 {
      lines.push(Line { id: proposal.purchase_id, title: proposal.title, amount: short_by })
    }
  }

  lines
}

fn shortage(book: Book, after: Book) -> Shortage {
  claim result.short_by.units == pence_short(after.commitments)
  claim total(result.rivals) - total(result.gifts)
    == overrun(book.pots, book.commitments, after.tight)

  gifts = book.pots.filter(pot => after.tight.any(purpose => pot.scope.allows(purpose)))
  rivals = book.commitments.filter(it => after.tight.has(it.purpose))
  Shortage {
    short_by: after.shortfall(),
    purposes: after.tight.map(it => Text(it)),
    gifts: gifts.map(pot => Line { id: pot.gift_id, title: pot.title, amount: pot.left }),
    rivals: rivals
      .filter(it => it.due != 0)
      .map(it => Line { id: it.purchase_id, title: it.title, amount: it.due }),
  }
}

// How the sources differ for each purchase that has as much to pay in both books.
pub fn moves(before: Book, after: Book) -> List<Move> {
  var found = List<Move>()
  for was in before.commitments {
    now = after.commitment(was.purchase_id) else continue
    if now.due != was.due { continue }
    if move_of(before, after, was, now.sources) is some(move) { found.push(move) }
  }

  found
}

fn move_of(before: Book, after: Book, was: Commitment, sources: [Source]) -> Move? {
  from = excess(before, was.sources, over: sources)
  if from.is_empty() { return none }
  Move {
    purchase_id: was.purchase_id,
    title: was.title,
    from,
    to: excess(after, sources, over: was.sources),
  }
}

fn excess(book: Book, sources: [Source], over: [Source]) -> List<Line> {
  var lines = List<Line>()
  for source in sources {
    more = source.amount - amount_from(over, source.gift_id)
    if more > 0 { lines.push(gift_line(book, source.gift_id, more)) }
  }

  lines
}

fn gift_line(book: Book, gift_id: Str, amount: Pounds) -> Line {
  Line { id: gift_id, title: book.title_of(gift_id), amount }
}
