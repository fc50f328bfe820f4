// A small chapel's book, for the scenes that read figures back, and for screenshots.
import server/scenarios { TestClient, wait }
import ./gifts
import ./people { id_of, joined }
import ./proposals
import ./purchases
import ./scenes { approved, give, pay, propose, treasurer, trustees, vote }

pub data Chapel {
  tess: TestClient,
  ann: TestClient,
  bo: TestClient,
  cy: TestClient,
  max: TestClient,
}

//                    Given      Spent  Set aside      Free
// Edith Pugh      2,000.00     180.00   1,400.00    420.00  Children or Music
// Spring concert    600.00       0.00       0.00    600.00  Music or Roof
// Roof appeal     4,200.00   3,150.50     900.00    149.50  Roof
// Collections       350.25       0.00       0.00    350.25  any purpose
pub fn busy_chapel() -> Chapel {
  (tess, (ann, bo, cy), max) = (treasurer(), trustees(), joined("Max"))
  _ = give(tess, "Legacy of Edith Pugh", 2000, ["Music", "Children"], on: "2026-03-14")
  _ = give(tess, "Spring concert", 600, ["Music", "Roof"], on: "2026-08-31")
  _ = give(tess, "Roof appeal", 4200, ["Roof"], on: "2026-09-01")
  _ = give(tess, "February collections", 350.25, [], on: "2027-02-28")

  pay(tess, approved(ann, bo, "Re-slate the vestry", 3200, "Roof"), 3150.50)
  pay(tess, approved(bo, cy, "Holiday club crafts", 180, "Children"), 180)
  _ = approved(cy, ann, "Overhaul the organ blower", 1400, "Music")
  _ = approved(ann, bo, "New gutters", 900, "Roof")

  room = propose(bo, "Furnish the Sunday school room", 950, "Children", [id_of("Cy")])
  vote(bo, room)
  bo.send(Server.proposals.comment(room, "Cy's brother gave the lowest of three quotes."))
  _ = propose(cy, "Digital piano", 1800, "Music")
  Chapel { tess, ann, bo, cy, max }
}

// The last two are ids.
pub data Slates {
  tess: TestClient,
  ann: TestClient,
  bo: TestClient,
  cy: TestClient,
  id: Text,
  appeal: Text,
}

// Roof appeal is £1,000 for Roof, and Ann has proposed Slates at £300.
pub fn slates_proposed() -> Slates {
  (tess, (ann, bo, cy)) = (treasurer(), trustees())
  appeal = give(tess, "Roof appeal", 1000, ["Roof"])
  Slates { tess, ann, bo, cy, id: propose(ann, "Slates", 300, "Roof"), appeal }
}

pub data Roof { tess: TestClient, ann: TestClient, bo: TestClient, cy: TestClient, id: Text }

// Re-roof is approved at £5,000 on 1 March, with Cy named as benefiting. It's now the 2nd.
pub fn roof_approved() -> Roof {
  (tess, (ann, bo, cy)) = (treasurer(), trustees())
  _ = [give(tess, "Roof appeal", 4000, ["Roof"]), give(tess, "Legacy", 3000, [])]
  id = propose(ann, "Re-roof", 5000, "Roof", [id_of("Cy")])
  for trustee in [ann, bo] { vote(trustee, id) }
  wait(24h)
  Roof { tess, ann, bo, cy, id }
}

// Its deposit of £1,500 has been paid, with more to come.
pub fn roof_begun() -> Roof {
  roof = roof_approved()
  pay(roof.tess, roof.id, 1500, on: "2027-03-02", more: true)
  roof
}

// Its stage, and how much is approved, paid, refunded and left.
pub fn Roof.figures(self) -> Text {
  page = @tess.send(Server.purchases.one(@id))
  totals = page.totals else return page.stage.label
  "{page.stage.label}: {totals.approved} {totals.paid} {totals.refunded} {totals.left}"
}

// What's free of each gift, in the order that they were recorded.
pub fn Roof.free(self) -> List<Text> {
  @tess.send(Server.gifts.list()).reversed().map(it => "{it.title} {it.free}")
}

// The last six are ids.
pub data Organ {
  tess: TestClient,
  ann: TestClient,
  bo: TestClient,
  id: Text,
  toys: Text,
  concert: Text,
  bequest: Text,
  slate_fund: Text,
  collections: Text,
}

// Organ is approved at £500, which is set aside from Concert. Toys is still open.
pub fn organ_approved() -> Organ {
  (tess, (ann, bo, _)) = (treasurer(), trustees())
  concert = give(tess, "Concert", 500, ["Music", "Children"], on: "2027-01-01")
  bequest = give(tess, "Bequest", 500, ["Music", "Roof"])
  slate_fund = give(tess, "Slate fund", 100, ["Roof"])
  collections = give(tess, "Collections", 300, [])
  (id, toys) = (approved(ann, bo, "Organ", 500, "Music"), propose(ann, "Toys", 500, "Children"))
  Organ { tess, ann, bo, id, toys, concert, bequest, slate_fund, collections }
}
