import calls { Edit, Seen }
import server/access_test { Customer }
import server/scenarios { TestClient, anonymous }
import server/two_worlds
import ../share/scope { Purpose }
import ./account { signed_in }
import ./bills
import ./gift_records { ShownGift }
import ./givers
import ./increases
import ./main { play }
import ./people { id_of, joined }
import ./proposals
import ./purchases
import ./purposes
import ./refunds { ShownRefund }
import ./scenes {
  approved, ask_more, close, closing, day, gift_of, give, motion, pay, propose, refund, repayment,
  vote, withdraw_as,
}
import ./statement
import ./votes

// The whole chapel shares one book, so this is about who is refused. It finds each export by
// itself, and so covers any that's added later.
test "each route refuses those who may not use it" with scenarios {
  set_time_limit(5m)
  access_test.run(play_with_officers, set_up_users, [:shared("/*")])
}

// This plays a scene twice, changing only a secret, and fails if any route then sends an outsider
// something different.
test "only an admin can tell what a member's email address is" with scenarios {
  set_time_limit(5m)
  two_worlds.run(play_with_officers, worlds => {
    (admin, bo, visitor) = (signed_in("admin"), busy_officer("bo"), anonymous())
    _ = worlds.secretly_either(
      owner: admin,
      outsiders: [bo, visitor],
      () => admin.post_call(Server.people.invite("Ann", "ann@example.com")),
      () => admin.post_call(Server.people.invite("Ann", "amy@example.com")),
    )

    try_bills([bo, visitor])
  })
}

test "a trustee can't tell who gave a gift" with scenarios {
  set_time_limit(5m)
  two_worlds.run(play_with_officers, worlds => {
    (officer, ann) = (signed_in("officer"), signed_in("colleague"))
    id = give(officer, "A friend", 500, ["Bells"])
    _ = ann.send(Server.proposals.preview("Bells", 5))
    vote(ann, propose(ann, "Ropes", 5, "Bells"))
    _ = worlds.secretly_either(
      owner: officer,
      outsiders: [ann],
      () => officer.post_call(Server.givers.set_note(id, Edit.of("", "Mr Lumb"))),
      () => officer.post_call(Server.givers.set_note(id, Edit.of("", "Miss Holroyd"))),
    )

    try_bills([ann])
  })
}

test "a trustee can't tell whether a gift has a note of who gave it" with scenarios {
  set_time_limit(5m)
  two_worlds.run(play_with_officers, worlds => {
    (officer, ann) = (signed_in("officer"), signed_in("colleague"))
    id = give(officer, "A friend", 500, ["Bells"])
    _ = ann.send(Server.proposals.preview("Bells", 5))
    vote(ann, propose(ann, "Ropes", 5, "Bells"))
    _ = worlds.secretly(
      owner: officer,
      outsiders: [ann],
      () => officer.post_call(Server.givers.set_note(id, Edit.of("", "Mr Lumb"))),
    )

    // If this were compared with the saved note before it was refused, that would tell her.
    _ = ann.post_call(Server.givers.set_note(id, Edit.of("", "A guess")))
    try_bills([ann])
  })
}

// These calls have too many arguments for two_worlds to combine by itself.
fn try_bills(outsiders: [TestClient]) {
  for purchase in outsiders[0].send(Server.purchases.list()) {
    for outsider in outsiders {
      _ = outsider.post_call(Server.bills.preview(purchase.id, 5, day("2027-03-01"), false, none))
      _ = outsider.post_call(Server.bills.close(closing(outsiders[0], purchase.id), "Done."))
      _ = outsider.post_call(Server.increases.propose(purchase.id, 5, "More.", []))
      _ = outsider.post_call(Server.refunds.preview(purchase.id, 0, 5))
      seen = Seen.of(ShownRefund { id: purchase.id, bill: 0, entries: 1, shares: [] })
      _ = outsider.post_call(Server.refunds.record(seen, repayment(5, on: "2027-03-01")))
    }
  }
}

fn play_with_officers(scene: fn()) {
  play(() => {
    _ = (joined("officer", [:trustee, :treasurer]), joined("colleague", [:trustee]))
    signed_in("officer").send(Server.purposes.add("Bells"))
    scene()
  })
}

// The tests copy these calls, whose arguments they couldn't have made up.
fn busy_officer(name: Str) -> TestClient {
  (officer, colleague) = (signed_in("officer"), signed_in("colleague"))
  purpose = Purpose.of("For {name}") else panic("that's short enough")
  officer.send(Server.purposes.add(purpose))
  _ = officer.send(Server.proposals.preview(purpose, 100))

  id = propose(officer, "Slates", 100, purpose)
  vote(officer, id)
  vote(colleague, id)
  _ = give(officer, "Roof appeal", 500, [purpose])
  officer.send(Server.votes.confirm(motion(officer, id)))
  _ = officer.send(Server.bills.preview(id, 100, day("2027-03-01"), false, none))
  offered = officer.send(Server.bills.gifts_on_offer(id))
  pay(officer, id, 60, more: true, first: offered[0].id)
  refund(officer, id, 0, 10, on: "2027-03-01")
  close(officer, id)
  lead = approved(officer, colleague, "Lead", 100, purpose)
  _ = (officer.send(Server.increases.preview(lead, 10)), ask_more(officer, lead, 10))
  vote(officer, propose(officer, "Gutters", 100, purpose))
  (slip, slip_id) =
    (gift_of("Slip", 5, ["Bells", purpose]), give(officer, "Slip", 5, ["Bells", purpose]))
  _ = officer.send(Server.gift_records.correct(slip_id, Edit.of(slip, slip)))
  widened =
    officer.send(Server.gift_records.correct(slip_id, Edit.of(slip, gift_of("Slip", 5, []))))
  officer.send(Server.gift_records.remove(Seen.of(ShownGift { id: slip_id, gift: widened })))

  _ = officer.send(Server.statement.for_year(2026))
  paint = propose(officer, "Paint", 100, purpose)
  officer.send(Server.votes.name_beneficiary(paint, id_of("colleague")))
  officer.send(Server.votes.declare_interest(paint))
  terms = motion(officer, paint).value.proposal
  _ = officer.send(Server.proposals.amend(paint, Edit.of(terms, terms)))
  withdraw_as(officer, paint)
  _ = propose(officer, "Ladder", 100, purpose, [id_of("officer"), id_of("colleague")])
  officer
}

// Each list names what may be used, so that a route that's added later is refused.
const open_to_visitors = "/_calls/account/sign_in /_calls/reset/* /_calls/session /_calls/sign_out"

const open_to_members = """
  {open_to_visitors} /_calls/account/* /_calls/minutes/newest /_calls/purposes/names /_calls/purposes/summaries
  /_calls/gifts/list /_calls/gifts/one /_calls/purchases/list /_calls/purchases/one
  /_calls/proposals/trustees /_calls/proposals/preview /_calls/overview/get /_calls/increases/preview
  /_calls/statement/for_year
  """

// This is called for each of two users, on one server.
fn set_up_users(name: Str) -> Customer {
  (admin, member) = (signed_in("admin"), joined(name))
  leaver = joined("left-{name}", [:trustee, :treasurer])
  admin.send(Server.people.set_disabled(id_of("left-{name}"), true))
  admin.send(Server.people.invite("mistake-{name}", "mistake-{name}@example.com"))
  admin.send(Server.people.withdraw(id_of("mistake-{name}")))
  Customer {
    people: [busy_officer(name), admin, copy member],
    refused: [
      (leaver, "/_calls/* except {open_to_visitors}"),
      (member, "/_calls/* except {open_to_members}"),
    ],
  }
}
