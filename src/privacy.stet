// Proves that the treasurer's note of who gave a gift makes no difference to anyone else's screens.
// Nothing calls this code.
import time
import server/backend { Now, User }
import server/private_rows { Private }
import ../share/money { Amount }
import ../share/scope { Purpose }
import ./account
import ./bills
import ./gifts
import ./givers
import ./increases
import ./minutes
import ./overview
import ./proposals
import ./purchases
import ./purposes
import ./refunds
import ./state { Giver, State }
import ./statement

// Every query that's given the State. Add a case for each new one.
pub type Query =
  | me
  | bill_preview(
    id: Text,
    amount: Amount,
    paid_on: time.Date,
    is_more_to_come: Bool,
    first_gift: Text?,
  )
  | gifts_on_offer(id: Text)
  | gift_list
  | gift(id: Text)
  | giver(gift_id: Text)
  | increase_preview(id: Text, amount: Amount)
  | minutes(before: Text?)
  | overview
  | trustees
  | proposal_preview(purpose: Purpose, cost: Amount)
  | purchase_list
  | purchase(id: Text)
  | purpose_names
  | purpose_summaries
  | refund_preview(id: Text, bill: Size, amount: Amount)
  | statement(year: Int?)

// Writing, changing or removing a note makes no difference to any reply or refusal, unless it's a
// treasurer who asks.
pub fn a_note_changes_no_reply(
  db: State,
  user: User,
  now: Now,
  asked: Query,
  gift_id: Text,
  note: Private<Giver>?,
) -> ProofOnly<Bool> fails nothing {
  claim result

  if db.people.get(user.id)?.offices.has(:treasurer) == true { return proof_only(true) }
  other = with_note(copy db, gift_id, note)
  match asked {
    :me => agree(db, other, it => account.me(user, it))
    :bill_preview(id, amount, paid_on, is_more_to_come, first_gift) => agree(
      db,
      other,
      it => bills.preview(user, it, id, amount, paid_on, is_more_to_come, first_gift),
    )
    :gifts_on_offer(id) => agree(db, other, it => bills.gifts_on_offer(user, it, id))
    :gift_list => agree(db, other, it => gifts.list(user, it))
    :gift(id) => agree(db, other, it => gifts.one(user, it, id))
    :giver(id) => agree(db, other, it => givers.note(user, it, id))
    :increase_preview(id, amount) => agree(db, other, it => increases.preview(user, it, id, amount))
    :minutes(before) => agree(db, other, it => minutes.newest(user, it, before))
    :overview => agree(db, other, it => overview.get(user, it))
    :trustees => agree(db, other, it => proposals.trustees(user, it))
    :proposal_preview(purpose, cost) =>
      agree(db, other, it => proposals.preview(user, it, purpose, cost))
    :purchase_list => agree(db, other, it => purchases.list(user, it))
    :purchase(id) => agree(db, other, it => purchases.one(user, it, id))
    :purpose_names => agree(db, other, it => purposes.names(user, it))
    :purpose_summaries => agree(db, other, it => purposes.summaries(user, it))
    :refund_preview(id, bill, amount) =>
      agree(db, other, it => refunds.preview(user, it, id, bill, amount))
    :statement(year) => agree(db, other, it => statement.for_year(user, it, now, year))
  }
}

fn with_note(take db: State, gift_id: Text, note: Private<Giver>?) -> State {
  if note is some(it) { db.givers.put(gift_id, it) } else { db.givers.remove(gift_id) }
  db
}

type Outcome<T, E> = replied(T) | refused(E)

inline fn outcome<T, E>(db: State, ask: fn(State) -> T fails E) -> Outcome<T, E> {
  :replied(ask(db) catch failure { return :refused(failure) })
}

inline fn agree<T, E>(one: State, other: State, ask: fn(State) -> T fails E) -> ProofOnly<Bool> {
  (first, second) = (outcome(one, ask), outcome(other, ask))
  proof_only(identical(first, second))
}
