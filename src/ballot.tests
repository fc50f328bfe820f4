import ../share/proposal { Proposal }
import ./state { chapel }

test "a proposal that an earlier release withdrew shows the votes that were cast" {
  withdrawn = Purchase {
    proposal: Proposal { title: "Slates", purpose: "Roof", cost: 60 },
    proposer_id: "ann",
    proposed_at: Moment.epoch(),
    beneficiaries: ["cy"],
    votes: Map.of(["max"], id => (id, Choice.against)),
    stage: :withdrawn,
  }

  expect Ballot.of(chapel(), withdrawn, "ann").seats.map(it => (it.person_id, it.position))
    == [("cy", Position.benefits), ("max", Position.voted(:against))]
}
