// Asking for more on a purchase that's already approved. From then on it's a proposal like any
// other.
import calls
import server/backend { Tx, User }
import ../share/money { Amount }
import ../share/proposal { Proposal }
import ../share/wording { Remark }
import ./access
import ./book { Book, Commitment }
import ./forecast { Forecast }
import ./minutes
import ./proposals
import ./purchase { Decision, Purchase }
import ./state { State }

// For a form that's still being filled in. It's none if the purchase can't be increased.
export query preview(_: User, db: State, id: Text, amount: Amount) -> Forecast? {
  claim if succeeds and result is some(told) {
    db.purchases.row(id) is some(saved)
      and (told is :covered(_)) == Book.of(db).can_afford(Commitment {
        purchase_id: "",
        title: "",
        purpose: saved.proposal.purpose,
        cost: amount,
      })
  }

  purchase = access.purchase(db, id)
  if not purchase.stage.is_payable() { return none }
  wanted = Commitment {
    purchase_id: "",
    title: "",
    purpose: purchase.proposal.purpose,
    cost: amount,
  }

  forecast.of_increase(Book.of(db), id, wanted)
}

export mutation propose(
  user: User,
  edit db: State,
  edit tx: Tx,
  id: Text,
  amount: Amount,
  reason: Remark,
  beneficiaries: List<Text>,
) -> Text {
  // The store's rules see to those who were named before.
  claim if succeeds {
    db.purchases.row(result) is some(saved)
      and saved.increase_of == id
      and saved.proposal.cost == amount
      and every person_id in beneficiaries { saved.beneficiaries.has(person_id) }
  }

  purchase = access.purchase_to(db, user, id, :increase)
  earlier = db.increases_of(id).values()
  if earlier.any(it => it.stage is :open) {
    fail calls.invalid("This already has an increase that's being voted on.")
  }

  carried_over = purchase.beneficiaries + earlier.flat_map(it => it.beneficiaries)
  proposals.add(edit db, edit tx, Purchase {
    proposal: Proposal { ..purchase.proposal, cost: amount, reason },
    proposer_id: tx.user_id,
    proposed_at: tx.now,
    beneficiaries: Set.of(carried_over + proposals.people_named(db, beneficiaries)).keys(),
    increase_of: id,
  })
}

// Only its amount and its reason can be amended.
pub fn check_amendment(was: Proposal, now: Proposal) {
  if now.title != was.title or now.purpose != was.purpose {
    fail calls.invalid("An increase has its purchase's name and purpose.")
  }

  if now.reason.is_blank() {
    fail calls.invalid("Say why more is needed.", field: "reason")
  }
}

// Follows a purchase's becoming Paid, or its withdrawal. `why` ends the minute.
pub fn withdraw_any_open(edit db: State, edit tx: Tx, purchase_id: Str, why: Str) {
  for id, increase in db.increases_of(purchase_id) {
    if increase.stage is not :open { continue }
    decision = Decision { at: tx.now, voters: db.voters(increase) }
    db.purchases.put(id, Purchase { ..increase, stage: :withdrawn, decision })
    text = "“{increase.title()}” was withdrawn, {why}."
    minutes.write(edit db, edit tx, text, increase.subjects(id), kind: :outcome)
  }
}
