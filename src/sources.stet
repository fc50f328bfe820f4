// Saving a rearrangement. Whatever changes the gifts or the approved purchases ends by calling
// this.
import server/backend { Tx }
import ../share/money { pounds }
import ../share/wording { listing }
import ./book {
  are_commitments_of, are_pots_of, are_saved, Book, Commitment, covers, has_enough,
  is_sound_if_covered, nothing_short_covers, the_best_plan_covers,
}
import ./forecast { Line }
import ./minute { Subject }
import ./minutes
import ./money_rules { are_bills_sound, is_sound, same_bills_spend_the_same, spent }
import ./purchase { Purchase, Source }
import ./state { State }

// Gives each unpaid purchase its sources in `after`, and minutes those that differ from `before`.
// `why` ends each minute, as in "to make room for “Toys”".
pub fn save(edit db: State, edit tx: Tx, before: Book, after: Book, why: Str) {
  proved require are_pots_of(db, after.pots) and are_commitments_of(db, after.commitments)
  claim if are_bills_sound(old db) and covers(after.pots, after.commitments) { is_sound(db) }
  claim are_saved(db, after.commitments)
  claim only_unpaid_moved(old db, db) and only_adds_minutes(old db, db, tx.user_id)

  spec start = db
  for done, commitment in after.commitments {
    invariant identical(db.gifts, start.gifts)
    invariant are_saved(db, after.commitments[..done])
    invariant only_unpaid_moved(start, db)

    saved = db.purchases.get(commitment.purchase_id) else panic("the book came from these rows")
    db.purchases.put(commitment.purchase_id, Purchase { ..saved, sources: commitment.sources })
  }

  proof moving_keeps_the_bills(start, db)
  proof is_sound_if_covered(db, after.pots, after.commitments)
  spec moved = db
  for move in forecast.moves(before, after) {
    invariant identical(db.gifts, moved.gifts) and identical(db.purchases, moved.purchases)
    invariant only_adds_minutes(start, db, tx.user_id)

    text = "“{move.title}” now takes {describe(move.to)}, in place of {describe(move.from)}, {why}."
    minutes.write(
      edit db,
      edit tx,
      text,
      subjects(move.purchase_id, move.from + move.to),
      kind: :outcome,
    )
  }

  for now in after.commitments {
    invariant identical(db.gifts, moved.gifts) and identical(db.purchases, moved.purchases)
    invariant only_adds_minutes(start, db, tx.user_id)

    was = before.commitment(now.purchase_id) else continue
    if now.due != was.due { minute_what_is_left(edit db, edit tx, was, now) }
  }
}

fn minute_what_is_left(edit db: State, edit tx: Tx, was: Commitment, now: Commitment) {
  gifts = lines(db, now.sources)
  left = if gifts.is_empty() {
    "nothing left to pay"
  } else {
    "{pounds(now.due)} left to pay, set aside as {describe(gifts)}"
  }

  about = subjects(now.purchase_id, gifts + lines(db, was.sources))
  minutes.write(edit db, edit tx, "“{now.title}” now has {left}.", about, kind: :outcome)
}

// Follows a bill, a refund, a closing or a withdrawal. After a late bill, or one from a chosen
// gift, unpaid purchases may have to move before the rows are sound again.
pub fn use_what_is_freed(edit db: State, edit tx: Tx, before: Book, why: Str) {
  claim if is_sound(old db) or (are_bills_sound(old db) and has_enough(old db)) { is_sound(db) }
  claim only_unpaid_moved(old db, db) and only_adds_minutes(old db, db, tx.user_id)

  current = Book.of(db)
  after = current.rearranged()
  prove if is_sound(db) { covers(after.pots, after.commitments) } by {
    nothing_short_covers(current.pots, current.commitments)
    nothing_short_covers(after.pots, after.commitments)
  }

  prove if has_enough(db) { covers(after.pots, after.commitments) } by {
    the_best_plan_covers(db, current, after)
  }

  save(edit db, edit tx, before, after, why)
}

pub fn lines(db: State, sources: [Source]) -> List<Line> {
  claim are_shown_as(sources, result)

  sources.map(source => {
    gift = db.gifts.get(source.gift_id) else panic("a gift stays while it's a source")
    Line { id: source.gift_id, title: gift.details.title, amount: source.amount }
  })
}

pub fn describe(gifts: [Line]) -> Text {
  listing(gifts.map(it => "{pounds(it.amount)} from {it.title}"), "and")
}

pub fn describe_return(gifts: [Line]) -> Text {
  listing(gifts.map(it => "{pounds(it.amount)} to {it.title}"), "and")
}

// A minute about a purchase's money is in the history of its gifts too.
pub fn subjects(purchase_id: Str, gifts: [Line]) -> List<Subject> {
  [Subject.purchase(purchase_id)] + gifts.map(it => Subject.gift(it.id))
}

// ## Proofs

pub spec fn are_shown_as(sources: [Source], shown: [Line]) -> Bool {
  shown.size == sources.size and every at, source in sources {
    shown[at].id == source.gift_id and shown[at].amount == source.amount
  }
}

pub spec fn only_unpaid_moved(before: State, after: State) -> Bool {
  after.purchases.has_same_origin(before.purchases)
    and every id: Text { only_moved_if_unpaid(before, after, id) }
}

pub spec fn only_moved_if_unpaid(before: State, after: State, id: Text) -> Bool {
  if before.purchases.row(id) is some(was) and was.stage.is_payable() {
    after.purchases.row(id) is some(now)
      and identical(now, Purchase { ..was, sources: now.sources })
  } else {
    identical(after.purchases.row(id), before.purchases.row(id))
  }
}

pub spec fn only_adds_minutes(before: State, after: State, author_id: Str) -> Bool {
  after.minutes.has_same_origin(before.minutes) and every id: Text {
    identical(after.minutes.row(id), before.minutes.row(id))
      or (before.minutes.row(id) is none and after.minutes.row(id)?.author_id == author_id)
  }
}

proof fn moving_keeps_the_bills(before: State, after: State) {
  require only_unpaid_moved(before, after), identical(after.gifts, before.gifts)
  claim every id: Text { spent(after, id) == spent(before, id) }
  claim are_bills_sound(after) == are_bills_sound(before)

  same_bills_spend_the_same(before, after)
}
