import ../share/money { Amount }
import ../share/proposal { Payment, Proposal }
import ../share/scope { Purpose }
import ./purchase { Bill, Purchase }
import ./scenes { day, gift_of }
import ./state { SavedGift, State }

// Each gift's id is its name.
fn book_of(gifts: [(Text, Amount, List<Purpose>, Text)], spent: [Source] = []) -> Book {
  var db = State {}
  for (name, amount, purposes, date) in gifts {
    db.gifts.put(name, SavedGift { details: gift_of(name, amount, purposes, on: date) })
  }

  db.purchases.put("earlier", Purchase {
    proposal: Proposal { title: "Earlier", purpose: "Roof", cost: 1 },
    proposer_id: "ann",
    proposed_at: Moment.epoch(),
    stage: :paid,
    bills: [
      Bill { payment: Payment { amount: 1, paid_on: day("2027-03-01") }, sources: spent.list() },
    ],
  })

  Book.of(db)
}

fn wanting(title: Str, cost: Pounds, purpose: Purpose) -> Commitment {
  Commitment { purchase_id: title, title, purpose, due: cost }
}

fn line(title: Str, amount: Pounds) -> Line { Line { id: title, title, amount } }

test "the narrowest gifts are used first, oldest first, less what they've paid" {
  book = book_of(
    [
      ("Anything", 100, [], "2020-01-01"),
      ("Either", 10, ["Roof", "Music"], "2021-01-01"),
      ("Newer", 10, ["Roof"], "2023-01-01"),
      ("Older", 10, ["Roof"], "2022-01-01"),
    ],
    spent: [Source { gift_id: "Older", amount: 4 }],
  )
  sources = [line("Older", 6), line("Newer", 10), line("Either", 10), line("Anything", 4)]
  expect forecast(book, wanting("Slates", 30, "Roof")) == :covered(Cover { sources, moves: [] })
}

// The hymn books are approved, and take all that they need from the legacy.
fn with_hymn_books() -> Book {
  gifts = book_of([
    ("Legacy", 100, ["Children", "Music"], "2020-01-01"),
    ("Concert", 50, ["Music", "Roof"], "2021-01-01"),
    ("Appeal", 900, ["Roof"], "2021-01-01"),
  ])
  gifts.adding(wanting("Hymn books", 80, "Music"))
}

test "an unpaid purchase moves to make room" {
  move = Move {
    purchase_id: "Hymn books",
    title: "Hymn books",
    from: [line("Legacy", 50)],
    to: [line("Concert", 50)],
  }

  expect forecast(with_hymn_books(), wanting("Toys", 70, "Children"))
    == :covered(Cover { sources: [line("Legacy", 70)], moves: [move] })
}

test "a penny more is unaffordable, and the forecast says why" {
  expect with_hymn_books().available_for("Children") == 70
  expect forecast(with_hymn_books(), wanting("Toys", 70.01, "Children")) == :short(Shortage {
    short_by: 0.01,
    purposes: ["Children", "Music"],
    gifts: [line("Legacy", 100), line("Concert", 50)],
    rivals: [line("Hymn books", 80)],
  })
}

test "an empty book can pay for nothing" {
  expect book_of([]).available_for("Roof") == 0
  expect forecast(book_of([]), wanting("Slates", 5, "Roof")) is :short(why) and why.short_by == 5
}

type Units = Int where 1 <= it <= 9
type Which = Int where 0 <= it < 4

const names: List<Purpose> = ["Roof", "Music", "Children", "Mission"]

// Each gift allows two purposes, so that an increase sets off long chains of moves.
test "an increase's gifts and moves are just what its approval would change" (
  gifts: [(Units, Which, Which); 8],
  approvals: [(Units, Which); 4],
  more: Units,
) {
  var book = book_of(
    List.filled_by(
      8,
      n => (
        "Gift {n}",
        Amount(Pounds.units(gifts[n].0 * 2)),
        List.filled_by(2, at => names[if at == 0 { gifts[n].1 } else { gifts[n].2 }]),
        Text("2027-02-01"),
      ),
    )
  )
  for n, (cost, which) in approvals {
    added = book.adding(wanting("Purchase {n}", Pounds.units(cost * 2), names[which]))
    if added.shortfall() == 0 { book = added }
  }

  for raised in book.commitments {
    wanted = wanting("More", Pounds.units(more), raised.purpose)
    :covered(cover) = of_increase(book, raised.purchase_id, wanted) else continue
    for n, now in book.raising(raised.purchase_id, wanted.due).commitments {
      moves = cover.moves.filter(it => it.purchase_id == now.purchase_id)
      gained = moves.flat_map(it => it.to)
        + if now.purchase_id == raised.purchase_id { cover.sources } else { [] }
      for pot in book.pots {
        expect amount_from(now.sources, pot.gift_id)
            - amount_from(book.commitments[n].sources, pot.gift_id)
          == share_of(gained, pot.gift_id) - share_of(moves.flat_map(it => it.from), pot.gift_id)
      }
    }
  }
}

fn share_of(lines: [Line], id: Str) -> Pounds {
  lines.filter(it => it.id == id).sum(it => it.amount)
}
