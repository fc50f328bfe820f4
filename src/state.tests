// These tests break each rule in `State.rules` on purpose. The mutations never do, so nothing else
// would notice if a rule were weakened or removed.
import ../share/proposal { Proposal }
import ./scenes { gift_of }

// Ann, Bo and Cy are trustees, Tess is the treasurer, and Max is only a member.
pub fn chapel() -> State {
  var db = State {}
  for id in ["ann", "bo", "cy"] {
    db.people.put(id, Person { name: "A trustee", offices: [:trustee] })
  }

  db.people.put("tess", Person { name: "Tess", offices: [:treasurer] })
  db.people.put("max", Person { name: "Max" })
  db.minutes.put("first", Minute { at: Moment.epoch(), author_id: "ann", text: "spoke." })
  db.purposes.put("roof", "Roof")
  db.purposes.put("music", "Music")
  db
}

// Returns whether the rules let `user_id` make this edit.
fn is_allowed(user_id: Str, role: Role = :member, make_edit: fn(edit State)) -> Bool {
  broken_rule(chapel(), user_id, role, make_edit) is none
}

pub fn broken_rule(
  before: State,
  user_id: Str,
  role: Role = :member,
  make_edit: fn(edit State),
) -> Text? {
  var after = copy before, tx = saved_state.fake_tx(user_id, Moment.epoch(), role.rank())
  make_edit(edit after)
  saved_state.run_rules(before, after, edit tx)
  tx.broken_rule.map(it => "{it.text()}")
}

test "only an admin renames people or gives them an office" {
  promoted = Person { name: "Max", offices: [:trustee] }
  expect is_allowed("root", :admin, db => db.people.put("max", promoted))
  expect not is_allowed(each("max", "ann", "tess"), db => db.people.put("max", promoted))
  expect not is_allowed("new", db => db.people.put("new", promoted))
  expect not is_allowed("ann", db => db.people.remove("bo"))
}

test "nobody is given a name that another person has, but those who share one may keep it" {
  (id, name, is_free) = each(
    ("new", "Tess", false),
    ("max", " TESS ", false),
    ("max", "a  trustee", false),
    ("new", "Tessa", true),
    ("max", "Atrustee", true),
    ("ann", "A trustee", true),
    ("ann", "A TRUSTEE", true),
  )
  expect broken_rule(chapel(), "root", :admin, db => db.people.put(id, Person { name }))
    == if is_free { none } else { "nobody is given a name that another person has" }
}

test "one change can't give two people the same new name" {
  expect not is_allowed("root", :admin, db => {
    for id in ["max", "new"] { db.people.put(id, Person { name: "John" }) }
  })
}

test "the minute book is only added to, by each person in their own name" {
  minute = Minute { at: Moment.epoch(), author_id: "ann", text: "said more." }
  expect is_allowed("ann", db => db.minutes.put("second", minute))
  expect not is_allowed("bo", db => db.minutes.put("second", minute))
  expect not is_allowed("ann", :admin, db => db.minutes.put("first", minute))
  expect not is_allowed("ann", :admin, db => db.minutes.remove("first"))
}

test "only a treasurer changes the purposes and the gifts" {
  giver = Private("treasurers", Giver { note: "Edith" })
  expect not is_allowed("ann", :admin, db => db.givers.put("legacy", giver))
  legacy = SavedGift { details: gift_of("Legacy", 500, []) }
  expect is_allowed("tess", db => db.gifts.put("legacy", legacy))
  expect not is_allowed("ann", :admin, db => db.gifts.put("legacy", legacy))
  expect is_allowed("tess", db => db.purposes.put("bells", "Bells"))
  expect not is_allowed(each("ann", "max"), :admin, db => db.purposes.put("bells", "Bells"))
}

fn proposal_for(purpose: Purpose) -> Purchase {
  proposal = Proposal { title: "Something", purpose, cost: 5 }
  Purchase { proposal, proposer_id: "ann", proposed_at: Moment.epoch() }
}

test "a purpose is never renamed, even if only its capitals change" {
  renamed = broken_rule(chapel(), "tess", db => db.purposes.put("roof", each("ROOF", "Tower")))
  expect renamed == "a purpose is never renamed"
}

test "a purpose stays while a gift or a purchase names it, even one that's withdrawn" {
  var db = chapel()
  db.gifts.put("general", SavedGift { details: gift_of("Collections", 5, []) })
  expect broken_rule(db, "tess", it => it.purposes.remove("roof")) is none

  if each(true, false) {
    db.gifts.put("concert", SavedGift { details: gift_of("Concert", 5, ["Music", "Roof"]) })
  } else {
    db.purchases.put("slates", Purchase { ..proposal_for("Roof"), stage: each(:open, :withdrawn) })
  }

  expect broken_rule(db, "tess", it => it.purposes.remove("roof"))
    == "a purpose stays while a gift or a purchase names it"
}

test "gifts and purchases only name purposes that are on the list" {
  (purpose, is_listed) = each(("Roof", true), ("ROOF", false), ("Tower", false))
  gift = SavedGift { details: gift_of("Concert", 5, ["Music", purpose]) }
  expect is_allowed("tess", db => db.gifts.put("concert", gift)) == is_listed
  expect is_allowed("ann", db => db.purchases.put("slates", proposal_for(purpose))) == is_listed
}

test "a note of who gave a gift goes when the gift does" {
  giver = Private("treasurers", Giver { note: "Edith" })
  expect not is_allowed("tess", db => db.givers.put("legacy", giver))

  var db = chapel()
  db.gifts.put("legacy", SavedGift { details: gift_of("Legacy", 500, []) })
  expect broken_rule(db, "tess", it => it.givers.put("legacy", giver)) is none
  db.givers.put("legacy", giver)
  expect broken_rule(db, "tess", it => it.gifts.remove("legacy"))
    == "a note of who gave a gift goes when the gift does"
}
