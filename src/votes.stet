// Voting on a purchase, and deciding it.
import calls { Seen }
import server/backend { Tx, User }
import ../share/money { pounds }
import ../share/proposal { Choice, Proposal, Stage }
import ./access
import ./book {
  approving_keeps_the_book, Book, Commitment, granting_keeps_the_book, nothing_short_covers,
}
import ./calendar
import ./minutes
import ./money_rules { is_sound, releasing_keeps_it_sound }
import ./purchase { Decision, Increase, Purchase }
import ./sources { only_adds_minutes, only_moved_if_unpaid }
import ./state { State }

// What a trustee had in front of them. If it has been amended since, their press is refused.
pub data Motion { id: Text, proposal: Proposal }

export mutation cast(user: User, edit db: State, edit tx: Tx, seen: Seen<Motion>, choice: Choice) {
  claim if succeeds and is_sound(old db) { is_sound(db) }

  id = seen.value.id
  var purchase = access.purchase_to(db, user, id, :vote)
  seen.check_unchanged(Motion { id, proposal: purchase.proposal })
  if purchase.votes.get(user.id) != choice {
    purchase.votes[user.id] = choice
    minutes.write(
      edit db,
      edit tx,
      "voted {choice.preposition} “{purchase.title()}”.",
      purchase.subjects(id),
    )
  }

  decide(edit db, edit tx, id, purchase)
}

// For a purchase whose votes were enough before the money was there, or have become enough because
// fewer trustees may vote.
export mutation confirm(user: User, edit db: State, edit tx: Tx, seen: Seen<Motion>) {
  claim if succeeds and is_sound(old db) { is_sound(db) }

  id = seen.value.id
  purchase = access.purchase_to(db, user, id, :vote)
  seen.check_unchanged(Motion { id, proposal: purchase.proposal })
  verdict = db.verdict(purchase)
  if verdict is :undecided {
    fail calls.invalid("The vote has changed, and isn't decided yet.")
  }

  short_by = Book.of(db).short_by(Commitment(id, purchase.proposal))
  if verdict is :carried and short_by > 0 {
    fail calls.invalid("It can't be approved while it's {pounds(short_by)} short.")
  }

  minutes.write(
    edit db,
    edit tx,
    "confirmed the vote on “{purchase.title()}”.",
    purchase.subjects(id),
  )
  decide(edit db, edit tx, id, purchase)
}

export mutation declare_interest(user: User, edit db: State, edit tx: Tx, id: Text) {
  claim if succeeds and is_sound(old db) { is_sound(db) }
  claim if succeeds { db.purchases.row(id)?.beneficiaries.has(user.id) == true }

  purchase = access.purchase_to(db, user, id, :vote)
  save_unfunded(edit db, id, purchase.benefiting(user.id))
  text = "declared an interest in “{purchase.title()}”, and so has no vote on it."
  minutes.write(edit db, edit tx, text, purchase.subjects(id))
}

export mutation name_beneficiary(
  user: User,
  edit db: State,
  edit tx: Tx,
  id: Text,
  person_id: Text,
) {
  claim if succeeds and is_sound(old db) { is_sound(db) }
  claim if succeeds { db.purchases.row(id)?.beneficiaries.has(person_id) == true }

  purchase = access.purchase_to(db, user, id, :name_beneficiary)
  if not db.may_vote(person_id, purchase) {
    fail calls.invalid("They already have no vote on this.")
  }

  save_unfunded(edit db, id, purchase.benefiting(person_id))
  text = "named {db.name_of(person_id)} as benefiting from “{purchase.title()}”."
  minutes.write(edit db, edit tx, text, purchase.subjects(id))
}

// Saves an open purchase, and closes its vote if that's now settled.
fn decide(edit db: State, edit tx: Tx, id: Str, purchase: Purchase) {
  proved require only_votes_differ(db, id, purchase)
  claim if is_sound(old db) { is_sound(db) }

  // The store's rules are proved from this account of all that it changes.
  claim saves_outcome(old db, db, id, purchase, tx.now)
    and only_adds_minutes(old db, db, tx.user_id)
  claim db.purchases.row(id) is some(now) and match now.stage {
    :approved | :granted => (old db).verdict(purchase) is :carried
    :declined => (old db).verdict(purchase) is :lost
    else => true
  }

  decision = Decision { at: tx.now, voters: db.voters(purchase) }
  match db.verdict(purchase) {
    :undecided => save_unfunded(edit db, id, purchase)
    :carried => if purchase.increase_of is some(parent_id) {
      grant_if_affordable(edit db, edit tx, id, purchase, parent_id, decision)
    } else {
      approve_if_affordable(edit db, edit tx, id, purchase, decision)
    }
    :lost => {
      save_unfunded(edit db, id, Purchase { ..purchase, stage: :declined, decision })
      minutes.write(
        edit db,
        edit tx,
        "{result(purchase, "declined", decision)}.",
        purchase.subjects(id),
        kind: :outcome,
      )
    }
  }
}

fn approve_if_affordable(
  edit db: State,
  edit tx: Tx,
  id: Str,
  purchase: Purchase,
  decision: Decision,
) {
  proved require only_votes_differ(db, id, purchase)
  proved require purchase.increase_of is none
    and decision == Decision { at: tx.now, voters: db.voters(purchase) }
  claim if is_sound(old db) { is_sound(db) }
  claim saves_outcome(old db, db, id, purchase, tx.now)
    and only_adds_minutes(old db, db, tx.user_id)
  claim db.purchases.row(id)?.stage != :declined

  if not purchase.bills.is_empty() or not purchase.increases.is_empty() {
    panic("a purchase has no bill or increase until it's approved")
  }

  spec start = db
  before = Book.of(db)
  after = before.adding(Commitment(id, purchase.proposal))
  if after.shortfall() > 0 { return save_unfunded(edit db, id, purchase) }

  approved = Purchase { ..purchase, stage: :approved, decision, sources: after.newest().sources }
  gifts = sources.lines(db, approved.sources)
  text = "{result(purchase, "approved", decision)}. It sets aside {sources.describe(gifts)}."
  minutes.write(edit db, edit tx, text, sources.subjects(id, gifts), kind: :outcome)
  db.purchases.put(id, approved)
  proof nothing_short_covers(after.pots, after.commitments)
  proof approving_keeps_the_book(start, db, id, before, after)
  sources.save(edit db, edit tx, before, after, "to make room for “{purchase.title()}”")
}

// An increase holds no money itself. It adds to what's left to pay of its purchase.
fn grant_if_affordable(
  edit db: State,
  edit tx: Tx,
  id: Str,
  increase: Purchase,
  parent_id: Str,
  decision: Decision,
) {
  proved require only_votes_differ(db, id, increase)
  proved require increase.increase_of == parent_id
    and decision == Decision { at: tx.now, voters: db.voters(increase) }
  claim if is_sound(old db) { is_sound(db) }
  claim saves_outcome(old db, db, id, increase, tx.now)
    and only_adds_minutes(old db, db, tx.user_id)
  claim db.purchases.row(id)?.stage != :declined

  spec start = db
  parent = db.purchases.get(parent_id) else panic("a purchase is never removed")
  if not parent.stage.is_payable() { panic("an open increase is withdrawn with its purchase") }
  before = Book.of(db)
  after = before.raising(parent_id, increase.proposal.cost)
  if after.shortfall() > 0 { return save_unfunded(edit db, id, increase) }

  added = Increase { id, amount: increase.proposal.cost, approved_on: calendar.date_at(tx.now) }
  spec granted = added
  raised = Purchase { ..parent, increases: parent.increases + [added] }
  text = "{result(increase, "approved", decision)}. That makes {pounds(raised.approved())} in all."
  minutes.write(edit db, edit tx, text, increase.subjects(id), kind: :outcome)
  db.purchases.put(id, Purchase { ..increase, stage: :granted, decision })
  db.purchases.put(parent_id, raised)
  proof nothing_short_covers(after.pots, after.commitments)
  proof granting_keeps_the_book(start, db, id, parent_id, granted, before, after)
  sources.save(edit db, edit tx, before, after, "to make room for “{increase.title()}”")
}

// Saves a proposal that was open, and still holds no money.
fn save_unfunded(edit db: State, id: Str, purchase: Purchase) {
  proved require db.purchases.row(id) is some(was)
    and was.stage is :open
    and purchase.stage is :open | :declined
    and identical(purchase.bills, was.bills)
    and identical(purchase.sources, was.sources)
  claim if is_sound(old db) { is_sound(db) }

  spec start = db
  db.purchases.put(id, purchase)
  proof releasing_keeps_it_sound(start, db, id)
}

fn result(purchase: Purchase, outcome: Str, decision: Decision) -> Text {
  tally = purchase.tally(decision.voters)
  "“{purchase.title()}” was {outcome}, with {tally.in_favour} in favour and {tally.against} against"
}

// ## Proofs

// The saved row is open, and is this purchase but for its votes.
spec fn only_votes_differ(db: State, id: Str, purchase: Purchase) -> Bool {
  db.purchases.row(id) is some(saved)
    and saved.stage is :open
    and identical(purchase, Purchase { ..saved, votes: purchase.votes })
}

// The proposal is saved at the stage that it has reached, and unpaid purchases may move. If it's an
// increase that's granted, its purchase gains it.
spec fn saves_outcome(
  before: State,
  after: State,
  id: Text,
  purchase: Purchase,
  at: Moment,
) -> Bool {
  after.purchases.has_same_origin(before.purchases)
    and after.purchases.row(id) is some(now)
    and identical(now, Purchase {
      ..purchase,
      stage: now.stage,
      decision: now.decision,
      sources: now.sources,
    })
    and (now.stage is :open | :declined
      or now.stage == if purchase.increase_of is none { Stage.approved } else { Stage.granted })
    and (if now.stage is :open {
      now.decision == purchase.decision
    } else {
      now.decision == Decision { at, voters: before.voters(purchase) }
    })
    and every other: Text {
      if now.stage is :granted and purchase.increase_of == other {
        gains(before, after, other, Increase {
          id,
          amount: purchase.proposal.cost,
          approved_on: calendar.date_at(at),
        })
      } else {
        other == id or only_moved_if_unpaid(before, after, other)
      }
    }
}

spec fn gains(before: State, after: State, id: Text, added: Increase) -> Bool {
  before.purchases.row(id) is some(was)
    and was.stage.is_payable()
    and after.purchases.row(id) is some(now)
    and identical(now.increases, was.increases + [added])
    and identical(now, Purchase { ..was, increases: now.increases, sources: now.sources })
}
