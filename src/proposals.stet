// Proposing a purchase, and amending, withdrawing or discussing it.
import calls { Edit, Seen }
import server/backend { Tx, User }
import ../share/money { Amount, Pounds, pounds }
import ../share/proposal { Proposal, Stage }
import ../share/scope { Purpose }
import ../share/wording { listing, Remark }
import ./access
import ./book { Book, Commitment }
import ./forecast { Forecast, forecast }
import ./increases { follows_the_end }
import ./minute { Subject }
import ./minutes
import ./money_rules { is_sound, releasing_keeps_it_sound }
import ./purchase { Decision, Purchase }
import ./sources { only_adds_minutes, only_moved_if_unpaid }
import ./state { State }
import ./unseen

pub data Trustee { key id: Text, name: Text }

export query trustees(_: User, db: State) -> List<Trustee> {
  ids = db.people.all().keys().filter(id => db.holds(id, :trustee))
  ids.map(id => Trustee { id, name: db.name_of(id) }).sorted_by(it => it.name)
}

// For a form that's still being filled in.
export query preview(_: User, db: State, purpose: Purpose, cost: Amount) -> Forecast {
  claim if succeeds {
    (result is :covered(_)) == Book.of(db).can_afford(Commitment.supposed(purpose, cost))
  }

  access.check_purpose(db, purpose)
  forecast(Book.of(db), Commitment.supposed(purpose, cost))
}

// One that can't be afforded may still be proposed, since a gift may be on its way.
export mutation propose(
  user: User,
  edit db: State,
  edit tx: Tx,
  proposal: Proposal,
  beneficiaries: List<Text>,
) -> Text {
  claim if succeeds and is_sound(old db) { is_sound(db) }

  // The store's rules only keep from voting those whose names were saved.
  claim if succeeds {
    db.purchases.row(result) is some(saved)
      and saved.proposal == proposal
      and every id: Text { saved.beneficiaries.has(id) == beneficiaries.has(id) }
  }

  access.permit(db, user, :propose)
  access.check_purpose(db, proposal.purpose)
  add(edit db, edit tx, Purchase {
    proposal,
    proposer_id: tx.user_id,
    proposed_at: tx.now,
    beneficiaries: people_named(db, beneficiaries),
  })
}

// Each is there once.
pub fn people_named(db: State, ids: [Text]) -> List<Text> {
  claim if succeeds {
    every id: Text { result.has(id) == ids.has(id) }
  }

  if not ids.all(id => db.people.has(id)) {
    fail calls.invalid("Someone you named is no longer on the list.", field: "beneficiaries")
  }

  db.people.all().keys().filter(id => ids.has(id))
}

// Saves a new proposal, and returns its id.
pub fn add(edit db: State, edit tx: Tx, purchase: Purchase) -> Text {
  proved require purchase.stage is :open
    and purchase.bills.is_empty()
    and purchase.sources.is_empty()
  claim if is_sound(old db) { is_sound(db) }

  spec start = db
  id = tx.new_id()
  db.purchases.insert(id, purchase)
  proof releasing_keeps_it_sound(start, db, id)

  names = listing(purchase.beneficiaries.map(it => db.name_of(it)).sorted(), "and")
  interest = if purchase.beneficiaries.is_empty() { "" } else { " It would benefit {names}." }
  minutes.write(edit db, edit tx, "proposed {describe(purchase)}.{interest}", purchase.subjects(id))
  id
}

// Trustees voted on what it said before, so its votes start again.
export mutation amend(
  user: User,
  edit db: State,
  edit tx: Tx,
  id: Text,
  change: Edit<Proposal>,
) -> Proposal {
  claim if succeeds and is_sound(old db) { is_sound(db) }

  purchase = access.purchase_to(db, user, id, :amend)
  proposal = change.over(purchase.proposal)
  if proposal == purchase.proposal { return proposal }
  access.check_purpose(db, proposal.purpose)
  if purchase.increase_of is not none { increases.check_amendment(purchase.proposal, proposal) }
  amended = Purchase { ..purchase, proposal, votes: Map() }
  spec start = db
  db.purchases.put(id, amended)
  proof releasing_keeps_it_sound(start, db, id)

  (was, now) = (describe(purchase), describe(amended))
  what = if was == now { "the reasons for {was}" } else { "{was}, to {now}" }
  minutes.write(edit db, edit tx, "amended {what}. The vote starts again.", purchase.subjects(id))
  proposal
}

// Someone who meant to withdraw a purchase is asked again if it, or an increase to it, has just
// been approved.
pub data Withdrawal { id: Text, stage: Stage, increased_by: Pounds = 0 }

export mutation withdraw(
  user: User,
  edit db: State,
  edit tx: Tx,
  seen: Seen<Withdrawal>,
  reason: Remark,
) {
  claim if succeeds and is_sound(old db) { is_sound(db) }

  // It ends no increase that the treasurer hadn't been shown.
  claim if succeeds {
    (old db).purchases.row(seen.value.id)?.increased_by() == seen.value.increased_by
  }

  // The store's rules are proved from this account of all that it changes.
  claim if succeeds {
    (old db).purchases.row(seen.value.id) is some(was)
      and db.purchases.row(seen.value.id) is some(now)
      and identical(now, Purchase { ..was, stage: :withdrawn, decision: now.decision, sources: [] })
      and match was.stage {
        :open => ((old db).holds(user.id, :treasurer) or was.proposer_id == user.id)
          and now.decision == Decision { at: tx.now, voters: (old db).voters(was) }
        :approved => (old db).holds(user.id, :treasurer) and now.decision == was.decision
        else => false
      }
      and (every other: Text {
        other == seen.value.id
          or if was.stage is :open {
            only_moved_if_unpaid(old db, db, other)
          } else {
            follows_the_end(old db, db, seen.value.id, other, tx.now)
          }
      })
      and db.purchases.has_same_origin((old db).purchases)
      and only_adds_minutes(old db, db, tx.user_id)
  }

  id = seen.value.id
  purchase = access.purchase_to(db, user, id, :withdraw)
  seen.check_unchanged(Withdrawal { ..seen.value, stage: purchase.stage })
  unseen.check_increases(purchase, seen.value.increased_by)
  before = Book.of(db)
  decision = if purchase.stage is :open {
    some(Decision { at: tx.now, voters: db.voters(purchase) })
  } else {
    purchase.decision
  }

  spec start = db
  db.purchases.put(id, Purchase { ..purchase, stage: :withdrawn, decision, sources: [] })
  proof releasing_keeps_it_sound(start, db, id)

  (title, freed) = (purchase.title(), sources.lines(db, purchase.sources))
  about = purchase.subjects(id) + freed.map(it => Subject.gift(it.id))
  minutes.write(edit db, edit tx, "withdrew “{title}”: {reason}", about)

  why = "now that “{title}” is withdrawn"
  sources.use_what_is_freed(edit db, edit tx, before, why)
  if purchase.stage is :approved { increases.withdraw_any_open(edit db, edit tx, id, why) }
}

export mutation comment(user: User, edit db: State, edit tx: Tx, id: Text, remark: Remark) {
  _ = access.purchase_to(db, user, id, :comment)
  minutes.write(edit db, edit tx, remark, [:purchase(id)], kind: :comment)
}

fn describe(purchase: Purchase) -> Text {
  "“{purchase.title()}”, {pounds(purchase.proposal.cost)} for {purchase.proposal.purpose}"
}
