// Asking for more on a purchase that's already approved. From then on it's a proposal like any
// other.
import calls
import server/backend { Tx, User }
import ../share/money { Amount }
import ../share/proposal { Proposal }
import ../share/wording { Remark }
import ./access
import ./book { Book, Commitment }
import ./forecast { Forecast }
import ./interests
import ./minutes
import ./money_rules { is_sound, releasing_keeps_it_sound }
import ./proposals
import ./purchase { Decision, Purchase }
import ./sources { only_adds_minutes, only_moved_if_unpaid }
import ./state { State }

// For a form that's still being filled in. It's none if the purchase can't be increased.
export query preview(_: User, db: State, id: Text, amount: Amount) -> Forecast? {
  claim if succeeds and result is some(told) {
    db.purchases.row(id) is some(saved)
      and (told is :covered(_))
        == Book.of(db).can_afford(Commitment.supposed(saved.proposal.purpose, amount))
  }

  purchase = access.purchase(db, id)
  if not purchase.stage.is_payable() { return none }
  wanted = Commitment.supposed(purchase.proposal.purpose, amount)
  forecast.of_increase(Book.of(db), id, wanted)
}

export mutation propose(
  user: User,
  edit db: State,
  edit tx: Tx,
  id: Text,
  amount: Amount,
  reason: Remark,
  beneficiaries: List<Text>,
) -> Text {
  claim if succeeds and is_sound(old db) { is_sound(db) }

  claim if succeeds {
    db.purchases.row(result) is some(saved)
      and saved.increase_of == id
      and saved.proposal.cost == amount
      and every person_id in beneficiaries { saved.beneficiaries.has(person_id) }
  }

  // Nobody who was named on the purchase or on an earlier increase is left off.
  claim if succeeds {
    db.purchases.row(result) is some(saved)
      and (old db).purchases.row(id) is some(parent)
      and (old db).purchases.row(result) is none
      and db.purchases.differs_only_at((old db).purchases, result)
      and parent.stage.is_payable()
      and saved.proposal.purpose == parent.proposal.purpose
      and (every person_id in parent.beneficiaries { saved.beneficiaries.has(person_id) })
      and every other: Text {
        if (old db).purchases.row(other) is some(it) and it.increase_of == id {
          it.stage is not :open
            and every person_id in it.beneficiaries { saved.beneficiaries.has(person_id) }
        }
      }
  }

  purchase = access.purchase_to(db, user, id, :increase)
  access.check_purpose(db, purchase.proposal.purpose)
  earlier = db.increases_of(id).values()
  if earlier.any(it => it.stage is :open) {
    fail calls.invalid("This already has an increase that's being voted on.")
  }

  named =
    with_added(interests.named_on(purchase, earlier), proposals.people_named(db, beneficiaries))
  proposals.add(edit db, edit tx, Purchase {
    proposal: Proposal { ..purchase.proposal, cost: amount, reason },
    proposer_id: tx.user_id,
    proposed_at: tx.now,
    beneficiaries: named,
    increase_of: id,
  })
}

// Each is there once.
fn with_added(named: [Text], added: [Text]) -> List<Text> {
  claim every id: Text { result.has(id) == (named.has(id) or added.has(id)) }

  Set.of(named + added).keys()
}

// Only its amount and its reason can be amended.
pub fn check_amendment(was: Proposal, now: Proposal) {
  if now.title != was.title or now.purpose != was.purpose {
    fail calls.invalid("An increase has its purchase's name and purpose.")
  }

  if now.reason.is_blank() {
    fail calls.invalid("Say why more is needed.", field: "reason")
  }
}

// Follows a purchase's becoming Paid, or its withdrawal. `why` ends the minute.
pub fn withdraw_any_open(edit db: State, edit tx: Tx, purchase_id: Str, why: Str) {
  claim if is_sound(old db) { is_sound(db) }
  claim every id: Text { withdrawn_if_open(old db, db, purchase_id, id, tx.now) }
  claim db.purchases.has_same_origin((old db).purchases)
    and only_adds_minutes(old db, db, tx.user_id)

  spec start = db
  increases = db.increases_of(purchase_id)
  for id, increase in increases {
    invariant if is_sound(start) { is_sound(db) }
    invariant db.purchases.has_same_origin(start.purchases)
      and only_adds_minutes(start, db, tx.user_id)
    invariant identical(db.gifts, start.gifts) and identical(db.people, start.people)
    invariant every other: Text {
      if _rest.has(other) {
        identical(db.purchases.row(other), start.purchases.row(other))
      } else {
        withdrawn_if_open(start, db, purchase_id, other, tx.now)
      }
    }

    if increase.stage is not :open { continue }
    decision = Decision { at: tx.now, voters: db.voters(increase) }
    spec earlier = db
    db.purchases.put(id, Purchase { ..increase, stage: :withdrawn, decision })
    proof releasing_keeps_it_sound(earlier, db, id)
    text = "“{increase.title()}” was withdrawn, {why}."
    minutes.write(edit db, edit tx, text, increase.subjects(id), kind: :outcome)
  }
}

// ## Proofs

// What becomes of the row `id` when a purchase becomes Paid, or is withdrawn.
pub spec fn follows_the_end(
  before: State,
  after: State,
  purchase_id: Text,
  id: Text,
  at: Moment,
) -> Bool {
  if before.purchases.row(id)?.stage == :open {
    withdrawn_if_open(before, after, purchase_id, id, at)
  } else {
    only_moved_if_unpaid(before, after, id)
  }
}

spec fn withdrawn_if_open(
  before: State,
  after: State,
  purchase_id: Text,
  id: Text,
  at: Moment,
) -> Bool {
  if before.purchases.row(id) is some(was)
      and was.stage is :open
      and was.increase_of == purchase_id {
    after.purchases.row(id) is some(now)
      and identical(now, Purchase { ..was, stage: :withdrawn, decision: now.decision })
      and now.decision == Decision { at, voters: before.voters(was) }
  } else {
    identical(after.purchases.row(id), before.purchases.row(id))
  }
}
