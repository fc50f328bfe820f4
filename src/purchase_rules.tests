// These break each rule about purchases on purpose, and check that it's that rule which objects.
import ../share/money { Amount }
import ../share/proposal { Choice, Payment, Proposal }
import ../share/wording { Title }
import ./purchase { Refund, Source }
import ./scenes { day, gift_of, repayment }
import ./state { broken_rule, chapel, SavedGift }

const slates = Proposal { title: "Slates", purpose: "Roof", cost: 60 }

// Ann proposed it, and these trustees are in favour.
fn proposed(supporters: [Text] = []) -> Purchase {
  votes = Map.of(supporters, id => (id, Choice.in_favour))
  Purchase { proposal: slates, proposer_id: "ann", proposed_at: Moment.epoch(), votes }
}

fn from(gift_id: Str, amount: Amount) -> List<Source> { [Source { gift_id, amount }] }

const decided = Decision { at: Moment.epoch(), voters: ["ann", "bo", "cy"] }

fn approved(supporters: [Text] = ["ann", "bo"]) -> Purchase {
  Purchase {
    ..proposed(supporters),
    stage: :approved,
    decision: decided,
    sources: from("roof", 60),
  }
}

fn paid(amount: Amount, gift_id: Str = "roof") -> Purchase {
  payment = Payment { amount, paid_on: day("2027-03-01") }
  Purchase {
    ..approved(),
    stage: :paid,
    bills: [Bill { payment, sources: from(gift_id, amount) }],
    sources: [],
  }
}

fn book_with(purchase: Purchase?) -> State {
  var db = chapel()
  db.gifts.put("roof", SavedGift { details: gift_of("Roof appeal", 100, ["Roof"]) })
  db.gifts.put("music", SavedGift { details: gift_of("Organ recital", 100, ["Music"]) })
  db.gifts.put("general", SavedGift { details: gift_of("Collections", 100, []) })
  if purchase is some(it) { db.purchases.put("slates", it) }
  db
}

// The name of the rule that stops this change, or "" if none does.
fn objection(by: Str, was: Purchase?, now: Purchase) -> Text {
  broken_rule(book_with(was), by, db => db.purchases.put("slates", now)) else ""
}

test "a purchase starts as a trustee's own proposal, and is never removed" {
  expect objection("ann", none, proposed()) == ""
  expect objection("bo", none, proposed()).contains("own proposal")
  expect objection("max", none, Purchase { ..proposed(), proposer_id: "max" })
    .contains("own proposal")
  expect objection("ann", none, each(proposed(["bo"]), approved([]))).contains("own proposal")
  expect broken_rule(book_with(proposed()), "ann", db => db.purchases.remove("slates")) is not none
}

test "an unpaid purchase's sources can move, but a paid one's can't" {
  expect objection("bo", approved(), Purchase { ..approved(), sources: from("general", 60) }) == ""
  moved = paid(60, "general")
  expect objection("tess", paid(60), moved).contains("never changes")
}

test "a beneficiary stays named, and can't vote" {
  named = Purchase { ..proposed(), beneficiaries: ["bo"] }
  expect objection("bo", proposed(["bo"]), named) == ""
  expect objection("bo", named, proposed(each([], ["bo"]))).contains("stay named")
  expect objection("tess", proposed(), named) == ""
  expect objection("ann", proposed(), named).contains("only they or a treasurer")
}

test "a vote is a trustee's own" {
  expect objection("bo", proposed(), proposed(["bo"])) == ""
  expect objection("ann", proposed(), proposed(["bo"])).contains("a vote is")
  expect objection("tess", proposed(), proposed(["tess"])).contains("a vote is")
  expect objection("ann", proposed(["bo"]), proposed()).contains("a vote is")
  expect objection("cy", approved(), approved(["ann", "bo", "cy"])).contains("a vote is")
}

test "only its proposer amends a proposal, which clears its votes" {
  dearer = Purchase { ..proposed(), proposal: Proposal { ..slates, cost: 90 } }
  expect objection("ann", proposed(["bo"]), dearer) == ""
  expect objection("bo", proposed(), dearer).contains("only its proposer")
  kept_votes = Purchase { ..dearer, votes: proposed(["bo"]).votes }
  expect objection("ann", proposed(["bo"]), kept_votes).contains("as it stands")
}

test "only the votes approve a purchase, and only a treasurer pays it, for no more than that" {
  expect objection("bo", proposed(["ann"]), approved()) == ""
  expect objection("tess", approved(), paid(each(60, 59))) == ""
  expect objection("ann", proposed(), approved(["ann"])).contains("only the votes")
  expect objection("ann", proposed(["max"]), approved(["max", "ann"])).contains("only the votes")
  expect objection("ann", proposed(), Purchase { ..proposed(), stage: :declined })
    .contains("only the votes")
  expect objection("bo", proposed(), Purchase { ..proposed(), stage: :withdrawn })
    .contains("only the votes")
  expect objection("tess", proposed(["ann", "bo"]), paid(60)).contains("only the votes")
  expect objection("ann", approved(), paid(60)).contains("only a treasurer")
  expect objection("tess", approved(), paid(60.01)).contains("no more than")
}

const misrecorded: List<Decision?> = [
  none,
  Decision { ..decided, at: Moment.epoch() + 1ms },
  Decision { ..decided, voters: ["ann", "bo"] },
  Decision { ..decided, voters: ["ann", "bo", "cy", "max"] },
]

test "a purchase has no payment until it's paid" {
  bills = paid(60).bills
  expect objection("ann", none, Purchase { ..proposed(), bills }).contains("own proposal")
  expect objection("tess", approved(), Purchase { ..approved(), bills })
    .contains("only a treasurer pays")
}

test "a decision records when it was made, and who could vote" {
  opposed = Purchase { ..proposed(), votes: Map.of(["ann", "bo"], id => (id, Choice.against)) }
  declined = Purchase { ..opposed, stage: :declined, decision: decided }
  withdrawn = Purchase { ..declined, stage: :withdrawn }
  expect objection("bo", opposed, declined) == ""
  expect objection("ann", opposed, withdrawn) == ""
  for decision in misrecorded {
    expect objection("bo", proposed(["ann"]), Purchase { ..approved(), decision })
      .contains("a decision")
    expect objection("bo", opposed, Purchase { ..declined, decision }).contains("a decision")
    expect objection("ann", opposed, Purchase { ..withdrawn, decision }).contains("a decision")
  }

  early = Purchase { ..proposed(), decision: decided }
  expect objection("ann", proposed(), early).contains("a decision")
  expect objection("ann", none, early).contains("own proposal")
}

test "a decision stands while its purchase is approved, and as it's paid or withdrawn" {
  next = each(approved(), paid(60), Purchase { ..approved(), stage: :withdrawn, sources: [] })
  expect objection("tess", approved(), next) == ""
  for decision in misrecorded {
    expect objection("tess", approved(), Purchase { ..next, decision }).contains("a decision")
  }

  // Naming someone now would take away a vote that it was approved by, or add a seat.
  expect objection("tess", approved(), next.benefiting(each("bo", "cy"))).contains("a decision")
}

test "no gift is used outside its purposes or beyond its amount" {
  misused = Purchase { ..approved(), sources: from(each("music", "missing"), 60) }
  expect objection("bo", approved(), misused).contains("no gift")
  expect objection("bo", approved(), Purchase { ..approved(), sources: from("roof", 59) })
    .contains("add up")

  var db = book_with(proposed(["ann"]))
  db.purchases.put("gutters", paid(40.01))
  expect (broken_rule(db, "bo", it => it.purchases.put("slates", approved())) else "").contains(
    "no gift"
  )
}

test "a gift can be used to its last penny, by one purchase that names it twice" {
  twice = Purchase { ..approved(), sources: from("roof", 25) + from("roof", 35) }
  for (earlier, fits) in [(paid(40), true), (paid(40.01), false)] {
    var db = book_with(approved())
    db.purchases.put("gutters", earlier)
    expect (broken_rule(db, "bo", it => it.purchases.put("slates", twice)) is none) == fits
  }
}

test "a purchase that isn't approved holds no money" {
  expect objection("ann", none, Purchase { ..proposed(), sources: from("roof", 60) })
    .contains("add up")
  expect objection("tess", approved(), Purchase { ..approved(), stage: :withdrawn })
    .contains("add up")
}

fn roof_appeal(on: Str, title: Title = "Roof appeal") -> SavedGift {
  SavedGift { details: gift_of(title, 100, ["Roof"], on) }
}

test "a bill is only paid from gifts that had arrived by its date" {
  (date, is_in_time) = each(("2027-03-01", true), ("2027-03-02", false))
  expected = if is_in_time {
    ""
  } else {
    "a bill is only paid from gifts that had arrived by its date"
  }

  redating = broken_rule(book_with(paid(60)), "tess", it => it.gifts.put("roof", roof_appeal(date)))
  expect (redating else "") == expected

  var db = book_with(approved())
  expect broken_rule(db, "tess", it => it.gifts.put("roof", roof_appeal(date))) is none
  db.gifts.put("roof", roof_appeal(date))
  expect (broken_rule(db, "tess", it => it.purchases.put("slates", paid(60))) else "") == expected
}

test "a gift that an earlier release dated after its bill can be corrected, but not put later" {
  var db = book_with(paid(60))
  db.gifts.put("roof", roof_appeal("2027-03-05"))
  (date, is_allowed) = each(("2027-03-04", true), ("2027-03-05", true), ("2027-03-06", false))
  renamed = roof_appeal(date, title: "Slate fund")
  expect (broken_rule(db, "tess", it => it.gifts.put("roof", renamed)) is none) == is_allowed
}

test "a gift can't be changed under a purchase that draws on it" {
  changed = SavedGift {
    details: each(gift_of("Less", 59.99, ["Roof"]), gift_of("Other", 100, ["Music"])),
  }

  expect broken_rule(book_with(paid(60)), "tess", db => db.gifts.put("roof", changed)) is not none
  expect broken_rule(book_with(paid(60)), "tess", db => db.gifts.remove("roof")) is not none
}

// ## Several bills

// A deposit of £20 has been paid.
fn begun() -> Purchase {
  Purchase { ..paid(20), stage: :part_paid, sources: from("roof", 40) }
}

fn finished(amount: Amount) -> Purchase {
  Purchase { ..paid(20), bills: begun().bills + paid(amount).bills }
}

test "only a treasurer adds a bill, for no more than is left, and the earlier ones stand" {
  expect objection("tess", approved(), begun()) == ""
  expect objection("tess", begun(), finished(40)) == ""
  expect objection("ann", begun(), finished(40)).contains("only a treasurer")
  expect objection("tess", begun(), finished(40.01)).contains("no more than")
  rewritten = Purchase { ..begun(), bills: each([], paid(20, "general").bills) }
  expect objection("tess", begun(), rewritten).contains("a bill never changes")
  withdrawn = Purchase { ..begun(), stage: :withdrawn, sources: [] }
  expect objection("tess", begun(), withdrawn).contains("only the votes")
  short = Purchase { ..begun(), sources: from("roof", 39.99) }
  expect objection("tess", begun(), short).contains("add up")
}

test "only a treasurer closes a purchase, and only once it's part paid" {
  expect objection("tess", begun(), paid(20)) == ""
  expect objection("ann", begun(), paid(20)).contains("only a treasurer")
  expect objection("tess", approved(), Purchase { ..paid(20), bills: [] })
    .contains("only a treasurer")
}

// ## Refunds

fn refunded(purchase: Purchase, shares: List<Source>, on: Str = "2027-03-05") -> Purchase {
  amount = Amount.of(shares.sum(it => it.amount)) else panic("there's a share")
  var now = copy purchase
  now.bills[0].refunds.push(Refund { repayment: repayment(amount, on), shares })
  now
}

test "only a treasurer adds a refund, and it then stands" {
  once = refunded(paid(60), from("roof", 10))
  expect objection("tess", paid(60), once) == ""
  expect objection("ann", paid(60), once).contains("only a treasurer adds a refund")
  changed = each(paid(60), refunded(paid(60), from("roof", 9)))
  expect objection("tess", once, changed).contains("nor does a refund")
  reopened = Purchase { ..once, stage: :part_paid, sources: from("roof", 10) }
  expect objection("tess", paid(60), reopened).contains("never changes")
}

test "a refund follows its bill, and returns only what each gift paid" {
  once = refunded(paid(60), from("roof", 10))
  expect objection("tess", once, refunded(once, from("roof", 50), on: "2027-03-01")) == ""
  wrong = each(
    refunded(once, from("roof", 50.01)),
    refunded(once, from("general", 1)),
    refunded(once, from("roof", 1), on: "2027-02-28"),
  )
  expect objection("tess", once, wrong).contains("add up")
}

fn dated(purchase: Purchase, date: Str) -> Purchase {
  var now = copy purchase
  now.bills[purchase.bills.size - 1].payment.paid_on = day(date)
  now
}

test "no bill relies on a later refund, for its approval or for its gift" {
  (date, is_in_time) = each(("2027-03-05", true), ("2027-03-04", false))
  was = Purchase { ..refunded(begun(), from("roof", 20)), sources: from("roof", 60) }
  now = dated(Purchase { ..paid(60), bills: was.bills + paid(60).bills }, date)
  expect (objection("tess", was, now) == "") == is_in_time

  var db = book_with(approved())
  db.purchases.put("gutters", refunded(paid(60), from("roof", 60)))
  paying = broken_rule(db, "tess", it => it.purchases.put("slates", dated(paid(60), date)))
  expect (paying is none) == is_in_time
}

test "a gift can't be made less than it had paid out before a refund" {
  (amount, is_enough) = each((Amount(60), true), (Amount(59.99), false))
  less = SavedGift { details: gift_of("Roof appeal", amount, ["Roof"]) }
  db = book_with(refunded(paid(60), from("roof", 60)))
  expect (broken_rule(db, "tess", it => it.gifts.put("roof", less)) is none) == is_enough
}

test "a gift has to allow a bill until it has had all of it back, and even then it stays" {
  (amount, is_repaid) = each((Amount(60), true), (Amount(59.99), false))
  other = SavedGift { details: gift_of("Roof appeal", 100, ["Music"]) }
  db = book_with(refunded(paid(60), from("roof", amount)))
  expect (broken_rule(db, "tess", it => it.gifts.put("roof", other)) is none) == is_repaid
  expect broken_rule(db, "tess", it => it.gifts.remove("roof")) is not none

  // What's set aside again holds it too.
  unpaid = book_with(Purchase { ..refunded(begun(), from("roof", 20)), sources: from("roof", 60) })
  expect broken_rule(unpaid, "tess", it => it.gifts.put("roof", other)) is not none
}

// ## Increases

fn increase(supporters: [Text] = []) -> Purchase {
  Purchase {
    ..proposed(supporters),
    proposal: Proposal { ..slates, cost: 10 },
    increase_of: "slates",
  }
}

// The rule that stops a change to the slates and to their increases, or "" if none does.
fn objection_to_rows(by: Str, was: [(Text, Purchase)], now: [(Text, Purchase)]) -> Text {
  var db = book_with(none)
  for (id, row) in was { db.purchases.put(id, row) }
  broken_rule(db, by, it => {
    for (id, row) in now { it.purchases.put(id, row) }
  }) else ""
}

test "an increase is the only one open, and has its purchase's purpose and all who were named" {
  named = Purchase { ..increase(), beneficiaries: ["cy"] }
  declined = Purchase { ..named, stage: :declined }
  earlier: List<(Text, Purchase)> = each(
    [("slates", Purchase { ..approved(), beneficiaries: ["cy"] })],
    [("slates", begun()), ("first", declined)],
  )
  expect objection_to_rows("ann", earlier, [("more", named)]) == ""
  music = Purchase { ..named, proposal: Proposal { ..slates, purpose: "Music" } }
  wrong: List<(List<(Text, Purchase)>, Purchase)> = [
    (earlier, increase()),
    (earlier, music),
    (earlier + [("more", named)], music),
    (earlier + [("more", named)], Purchase { ..named, increase_of: none }),
    (earlier + [("other", named)], named),
    ([("slates", paid(60))], named),
    ([("slates", proposed())], named),
  ]
  for (was, now) in wrong {
    expect objection_to_rows("ann", was, [("more", now)]).contains("the only one open")
  }
}

fn raised(amount: Amount, on: Str = "1970-01-01") -> (Text, Purchase) {
  increases = [Increase { id: "more", amount, approved_on: day(on) }]
  ("slates", Purchase { ..approved(), increases, sources: from("roof", 60) + from("roof", amount) })
}

test "just what's voted for is added to a purchase, from the day that it's approved" {
  was: List<(Text, Purchase)> = [("slates", approved()), ("more", increase(["ann"]))]
  carried = Purchase { ..increase(["ann", "bo"]), stage: :granted, decision: decided }
  granted: (Text, Purchase) = ("more", carried)
  expect objection_to_rows("bo", was, [granted, raised(10)]) == ""
  now: List<(Text, Purchase)> =
    each([granted], [raised(10)], [granted, raised(11)], [granted, raised(10, on: "1969-12-31")])
  expect objection_to_rows("bo", was, now).contains("just what's voted for")

  alone = Purchase { ..carried, stage: :approved, sources: from("roof", 10) }
  expect objection_to_rows("bo", was, [("more", alone)]).contains("only the votes")
  outvoted = Purchase { ..carried, votes: increase(["ann"]).votes }
  expect objection_to_rows("ann", was, [("more", outvoted), raised(10)]).contains("only the votes")
}

test "no bill relies on a later increase" {
  (date, is_in_time) = each(("2027-03-01", true), ("2027-03-02", false))
  was = raised(10, on: date).1
  expect (objection("tess", was, Purchase { ..paid(70), increases: was.increases }) == "")
    == is_in_time
}

test "no increase stays open once its purchase is paid or withdrawn" {
  was: List<(Text, Purchase)> = [("slates", approved()), ("more", increase())]
  ended = each(paid(60), Purchase { ..approved(), stage: :withdrawn, sources: [] })
  withdrawn = Purchase { ..increase(), stage: :withdrawn, decision: decided }
  expect objection_to_rows("tess", was, [("slates", ended), ("more", withdrawn)]) == ""
  expect objection_to_rows("tess", was, [("slates", ended)]).contains("stays open")
}
