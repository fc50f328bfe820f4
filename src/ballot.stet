// Who has voted which way on a purchase, as everyone sees it.
import ../share/proposal { Choice }
import ../share/tally { Tally }
import ./purchase { Purchase }
import ./state { State }

pub type Position = voted(Choice) | silent | benefits
pub data Seat { key person_id: Text, name: Text, position: Position }
pub data Ballot { tally: Tally, seats: List<Seat>, own_choice: Choice? }

pub fn Ballot.of(db: State, purchase: Purchase, viewer_id: Str) -> Ballot {
  // An earlier release saved no decision with a withdrawn proposal, so only its votes are known.
  voters = if purchase.stage is :open {
    db.voters(purchase)
  } else {
    purchase.decision?.voters else purchase.votes.keys()
  }

  seats = (voters + purchase.beneficiaries).map(id => Seat {
    person_id: id,
    name: db.name_of(id),
    position: position(purchase, id),
  })

  Ballot {
    tally: purchase.tally(voters),
    seats: seats.sorted_by(it => it.name),
    own_choice: purchase.votes.get(viewer_id),
  }
}

// Whoever the trustees are today, a vote that has closed shows the same count.
pub proof fn a_closed_vote_stands(one: State, other: State, purchase: Purchase, viewer_id: Str) {
  claim if purchase.stage is not :open {
    Ballot.of(one, purchase, viewer_id).tally == Ballot.of(other, purchase, viewer_id).tally
  }
}

fn position(purchase: Purchase, person_id: Text) -> Position {
  if purchase.beneficiaries.has(person_id) { return :benefits }
  if purchase.votes.get(person_id) is some(choice) { :voted(choice) } else { :silent }
}
