// Saving a rearrangement. Whatever changes the gifts or the approved purchases ends by calling
// this.
import server/backend { Tx }
import ../share/money { pounds }
import ../share/wording { listing }
import ./book { Book }
import ./forecast { Line }
import ./minute { Subject }
import ./minutes
import ./purchase { Purchase, Source }
import ./state { State }

// Gives each unpaid purchase its sources in `after`, and minutes those that differ from `before`.
// `why` ends each minute, as in "to make room for “Toys”".
pub fn save(edit db: State, edit tx: Tx, before: Book, after: Book, why: Str) {
  for commitment in after.commitments {
    saved = db.purchases.get(commitment.purchase_id) else panic("the book came from these rows")

    // One that's being approved is its caller's to save.
    if saved.stage is not :approved { continue }
    db.purchases.put(commitment.purchase_id, Purchase { ..saved, sources: commitment.sources })
  }

  for move in forecast.moves(before, after) {
    text = "“{move.title}” now takes {describe(move.to)}, in place of {describe(move.from)}, {why}."
    minutes.write(
      edit db,
      edit tx,
      text,
      subjects(move.purchase_id, move.from + move.to),
      kind: :outcome,
    )
  }
}

pub fn lines(db: State, sources: [Source]) -> List<Line> {
  sources.map(source => {
    gift = db.gifts.get(source.gift_id) else panic("a gift stays while it's a source")
    Line { id: source.gift_id, title: gift.details.title, amount: source.amount }
  })
}

pub fn describe(gifts: [Line]) -> Text {
  listing(gifts.map(it => "{pounds(it.amount)} from {it.title}"), "and")
}

// A minute about a purchase's money is in the history of its gifts too.
pub fn subjects(purchase_id: Str, gifts: [Line]) -> List<Subject> {
  [Subject.purchase(purchase_id)] + gifts.map(it => Subject.gift(it.id))
}
