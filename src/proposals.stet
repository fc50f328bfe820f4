// Proposing a purchase.
import calls
import server/backend { Tx, User }
import ../share/money { Amount, pounds }
import ../share/proposal { Proposal }
import ../share/scope { Purpose }
import ../share/wording { listing }
import ./access
import ./book { Book, Commitment }
import ./forecast { Forecast, forecast }
import ./minutes
import ./purchase { Purchase }
import ./state { State }

pub data Trustee { key id: Text, name: Text }

export query trustees(_: User, db: State) -> List<Trustee> {
  ids = db.people.all().keys().filter(id => db.holds(id, :trustee))
  ids.map(id => Trustee { id, name: db.name_of(id) }).sorted_by(it => it.name)
}

// For a form that's still being filled in.
export query preview(_: User, db: State, purpose: Purpose, cost: Amount) -> Forecast {
  access.check_purpose(db, purpose)
  forecast(Book.of(db), Commitment { purchase_id: "", title: "", purpose, cost })
}

// One that can't be afforded may still be proposed, since a gift may be on its way.
export mutation propose(
  user: User,
  edit db: State,
  edit tx: Tx,
  proposal: Proposal,
  beneficiaries: List<Text>,
) -> Text {
  access.permit(db, user, :propose)
  access.check_purpose(db, proposal.purpose)
  if not beneficiaries.all(id => db.people.has(id)) {
    fail calls.invalid("Someone you named is no longer on the list.", field: "beneficiaries")
  }

  named = db.people.all().keys().filter(id => beneficiaries.has(id))
  id = tx.new_id()
  db.purchases.insert(id, Purchase {
    proposal,
    proposer_id: tx.user_id,
    proposed_at: tx.now,
    beneficiaries: named,
  })

  names = listing(named.map(it => db.name_of(it)).sorted(), "and")
  interest = if named.is_empty() { "" } else { " It would benefit {names}." }
  minutes.write(edit db, edit tx, "proposed {describe(proposal)}.{interest}", [:purchase(id)])
  id
}

fn describe(proposal: Proposal) -> Text {
  "“{proposal.title}”, {pounds(proposal.cost)} for {proposal.purpose}"
}
