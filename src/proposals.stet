// Proposing a purchase, and amending, withdrawing or discussing it.
import calls { Edit, Seen }
import server/backend { Tx, User }
import ../share/money { Amount, pounds }
import ../share/proposal { Proposal, Stage }
import ../share/scope { Purpose }
import ../share/wording { listing, Remark }
import ./access
import ./book { Book, Commitment }
import ./forecast { Forecast, forecast }
import ./minutes
import ./money_rules { is_sound }
import ./purchase { Decision, Purchase }
import ./sources
import ./state { State }

pub data Trustee { key id: Text, name: Text }

export query trustees(_: User, db: State) -> List<Trustee> {
  ids = db.people.all().keys().filter(id => db.holds(id, :trustee))
  ids.map(id => Trustee { id, name: db.name_of(id) }).sorted_by(it => it.name)
}

// For a form that's still being filled in.
export query preview(_: User, db: State, purpose: Purpose, cost: Amount) -> Forecast {
  claim if succeeds {
    (result is :covered(_))
      == Book.of(db).can_afford(Commitment { purchase_id: "", title: "", purpose, cost })
  }

  access.check_purpose(db, purpose)
  forecast(Book.of(db), Commitment { purchase_id: "", title: "", purpose, cost })
}

// One that can't be afforded may still be proposed, since a gift may be on its way.
export mutation propose(
  user: User,
  edit db: State,
  edit tx: Tx,
  proposal: Proposal,
  beneficiaries: List<Text>,
) -> Text {
  // The store's rules only keep from voting those whose names were saved.
  claim if succeeds {
    db.purchases.row(result) is some(saved)
      and saved.proposal == proposal
      and every id: Text { saved.beneficiaries.has(id) == beneficiaries.has(id) }
  }

  access.permit(db, user, :propose)
  access.check_purpose(db, proposal.purpose)
  if not beneficiaries.all(id => db.people.has(id)) {
    fail calls.invalid("Someone you named is no longer on the list.", field: "beneficiaries")
  }

  named = db.people.all().keys().filter(id => beneficiaries.has(id))
  id = tx.new_id()
  db.purchases.insert(id, Purchase {
    proposal,
    proposer_id: tx.user_id,
    proposed_at: tx.now,
    beneficiaries: named,
  })

  names = listing(named.map(it => db.name_of(it)).sorted(), "and")
  interest = if named.is_empty() { "" } else { " It would benefit {names}." }
  minutes.write(edit db, edit tx, "proposed {describe(proposal)}.{interest}", [:purchase(id)])
  id
}

// Trustees voted on what it said before, so its votes start again.
export mutation amend(
  user: User,
  edit db: State,
  edit tx: Tx,
  id: Text,
  change: Edit<Proposal>,
) -> Proposal {
  purchase = access.purchase_to(db, user, id, :amend)
  proposal = change.over(purchase.proposal)
  if proposal == purchase.proposal { return proposal }
  access.check_purpose(db, proposal.purpose)
  db.purchases.put(id, Purchase { ..purchase, proposal, votes: Map() })

  (was, now) = (describe(purchase.proposal), describe(proposal))
  what = if was == now { "the reasons for {was}" } else { "{was}, to {now}" }
  minutes.write(edit db, edit tx, "amended {what}. The vote starts again.", [:purchase(id)])
  proposal
}

// Someone who meant to withdraw an open proposal is asked again if it has just been approved.
pub data Withdrawal { id: Text, stage: Stage }

export mutation withdraw(
  user: User,
  edit db: State,
  edit tx: Tx,
  seen: Seen<Withdrawal>,
  reason: Remark,
) {
  claim if succeeds and is_sound(old db) { is_sound(db) }

  id = seen.value.id
  purchase = access.purchase_to(db, user, id, :withdraw)
  seen.check_unchanged(Withdrawal { id, stage: purchase.stage })
  before = Book.of(db)
  decision = if purchase.stage is :open {
    some(Decision { at: tx.now, voters: db.voters(purchase) })
  } else {
    purchase.decision
  }

  db.purchases.put(id, Purchase { ..purchase, stage: :withdrawn, decision, sources: [] })

  (title, freed) = (purchase.proposal.title, sources.lines(db, purchase.sources))
  minutes.write(edit db, edit tx, "withdrew “{title}”: {reason}", sources.subjects(id, freed))
  sources.use_what_is_freed(edit db, edit tx, before, "now that “{title}” is withdrawn")
}

export mutation comment(user: User, edit db: State, edit tx: Tx, id: Text, remark: Remark) {
  _ = access.purchase_to(db, user, id, :comment)
  minutes.write(edit db, edit tx, remark, [:purchase(id)], kind: :comment)
}

fn describe(proposal: Proposal) -> Text {
  "“{proposal.title}”, {pounds(proposal.cost)} for {proposal.purpose}"
}
