import ../../share/scope { Purposes, Scope }

fn fund(pence: Size, purposes: Purposes) -> Fund { Fund { pence, scope: :only(purposes) } }
fn need(pence: Size, purpose: Purpose) -> Need { Need { pence, purpose } }

test "a need takes from the earliest funds that allow it" {
  funds = [fund(50, ["Music"]), fund(30, ["Roof"]), Fund { pence: 100, scope: :anything }]
  expect arrange(funds, [need(70, "Roof")]).shares == [[0, 30, 40]]
}

test "two needs move along to make room for a third, and no further than they must" {
  funds = [
    fund(100, ["Children", "Music"]),
    fund(100, ["Music", "Roof"]),
    fund(100, ["Roof", "Bells"]),
  ]
  needs = [need(100, "Music"), need(100, "Roof"), need(60, "Children")]
  expect arrange(funds, needs).shares == [[40, 60, 0], [0, 40, 60], [60, 0, 0]]
}

test "a need moves to an earmarked fund, so that general funds are kept" {
  funds = [
    fund(100, ["Children", "Music"]),
    fund(100, ["Music", "Roof"]),
    Fund { pence: 100, scope: :anything },
  ]
  expect arrange(funds, [need(100, "Music"), need(60, "Children")]).shares
    == [[40, 60, 0], [60, 0, 0]]
}

test "a need that's left short names the purposes whose funds ran out" {
  funds = [fund(100, ["Children", "Music"]), fund(500, ["Roof"])]
  found = arrange(funds, [need(70, "Music"), need(10, "Roof"), need(50, "Children")])
  expect found.shares == [[70, 0], [0, 10], [30, 0]]
  expect found.tight == ["Children", "Music"]
}

test "there may be no funds, or no needs" {
  expect arrange([], [need(5, "Roof")]).tight == ["Roof"]
  expect arrange([fund(5, ["Roof"])], []).shares.is_empty()
}

// A few purposes and small amounts, so that needs compete. A mask has a bit for each purpose.
const names: List<Purpose> = ["Roof", "Music", "Children", "Mission"]
type Mask = Int where 0 <= it < 16
type Pence = Int where 0 <= it <= 12
type Which = Int where 0 <= it < 4

fn in_mask(mask: Int, which: Int) -> Bool { ((mask >> which) & 1) == 1 }

fn scope_of(mask: Mask) -> Scope {
  chosen = [0, 1, 2, 3].filter(which => in_mask(mask, which)).map(which => names[which])
  if Purposes.of(chosen) is some(purposes) { :only(purposes) } else { :anything }
}

// By Hall's theorem, what can't be paid is the most by which any set of purposes asks for more than
// its gifts hold.
fn unpayable(gifts: [(Pence, Mask)], bills: [(Pence, Which)]) -> Int {
  var worst = 0
  for set in 0..16 {
    asked = bills.filter(it => in_mask(set, it.1)).sum(it => it.0)
    held = gifts.filter(it => it.1 == 0 or (it.1 & set) != 0).sum(it => it.0)
    worst = max(worst, asked - held)
  }

  worst
}

test "each need in turn gets all that it can without taking from an earlier one" (
  gifts: List<(Pence, Mask)>,
  bills: List<(Pence, Which)>,
) {
  funds = gifts.map(it => Fund { pence: it.0, scope: scope_of(it.1) })
  shares = arrange(funds, bills.map(it => need(it.0, names[it.1]))).shares
  for count in 0..=bills.size {
    expect shares[..count].sum(row => row.sum())
      == bills[..count].sum(it => it.0) - unpayable(gifts, bills[..count])
  }
}

test "a broader fund only pays what the narrower ones can't" (
  gifts: List<(Pence, Mask)>,
  bills: List<(Pence, Which)>,
) {
  funds = gifts.map(it => Fund { pence: it.0, scope: scope_of(it.1) })
  shares = arrange(funds, bills.map(it => need(it.0, names[it.1]))).shares
  served = List.filled_by(bills.size, n => (Pence(shares[n].sum()), bills[n].1))
  for most in 1..=4 {
    var narrow = List<(Pence, Mask)>(), from_broader = 0
    for f, gift in gifts {
      is_narrow = gift.1 != 0 and [0, 1, 2, 3].count(which => in_mask(gift.1, which)) <= most
      if is_narrow { narrow.push(gift) } else { from_broader += shares.sum(row => row[f]) }
    }

    expect from_broader == unpayable(narrow, served)
  }
}

// Each gift comes with the most that the first need may take of it, or none for no limit.
test "a need that may only use part of each fund is met just if that leaves enough for the others" (
  gifts: List<(Pence, Mask, Pence?)>,
  wanted: (Pence, Which),
  bills: List<(Pence, Which)>,
) {
  funds = gifts.map(it => Fund { pence: it.0, scope: scope_of(it.1) })
  most = gifts.map(it => Int(it.2 else it.0))
  others = bills.map(it => need(it.0, names[it.1]))
  found = shares_among(funds, most, [need(wanted.0, names[wanted.1])] + others)

  // What it took has to leave enough, and by Hall's theorem nothing else could have if it's none.
  if found is some(shares) {
    left = List.filled_by(gifts.size, f => (Pence(gifts[f].0 - shares[0][f]), gifts[f].1))
    expect unpayable(left, bills) == 0
    for f, share in shares[0] { expect share <= most[f] }
  } else {
    overdrawn = List.filled_by(16, set => set).any(set => {
      usable = gifts.sum(it => {
        if (set != 0 and it.1 == 0) or (it.1 & set) != 0 { return Int(it.0) }
        if it.1 == 0 or in_mask(it.1, wanted.1) { Int(min(it.0, it.2 else it.0)) } else { 0 }
      })

      wanted.0 + bills.filter(it => in_mask(set, it.1)).sum(it => Int(it.0)) > usable
    })

    expect overdrawn or unpayable(gifts.map(it => (it.0, it.1)), bills) > 0
  }
}

test "a need that's moved to make room keeps to its limit on the fund that it moves to" {
  funds = [fund(10, ["Roof", "Music"]), fund(10, ["Roof", "Bells"])]
  expect shares_among(funds, [10, 4], [need(10, "Roof"), need(4, "Music")]) == [[6, 4], [4, 0]]
  expect shares_among(funds, [10, 4], [need(10, "Roof"), need(5, "Music")]) is none
}

test "funds that are taken in turn keep their order, even if that puts another need on a broader one" {
  funds = [
    fund(100, ["Children", "Music"]),
    fund(100, ["Music", "Roof"]),
    fund(20, ["Music", "Roof", "Bells"]),
    Fund { pence: 70, scope: :anything },
  ]
  needs = [need(100, "Music"), need(100, "Children")]
  expect shares_in_turn(funds, [100, 100, 20, 70], needs, first: 2)
    == [[70, 10, 20, 0], [30, 0, 0, 70]]
}

test "each fund in turn gives every penny that the other needs can do without" (
  gifts: [(Pence, Mask, Pence?); 6],
  wanted: (Pence, Which),
  bills: [(Pence, Which); 4],
  first: Which,
) {
  // A penny at a time, for as long as Hall's theorem says that the others are still covered.
  var left = gifts.map(it => (it.0, it.1)), taken = List.filled(gifts.size, 0)
  for f in [Int(first)] + [0, 1, 2, 3, 4, 5].filter(it => it != first) {
    (pence, mask, limit) = gifts[f]
    if mask != 0 and not in_mask(mask, wanted.1) { continue }
    while taken.sum() < wanted.0 and taken[f] < min(pence, limit else pence) {
      var less = copy left
      less[f].0 -= 1
      if unpayable(less, bills) > 0 { break }
      left = less
      taken[f] += 1
    }
  }

  funds = gifts.map(it => Fund { pence: it.0, scope: scope_of(it.1) })
  most = gifts.map(it => Int(it.2 else it.0))
  needs = [need(wanted.0, names[wanted.1])] + bills.map(it => need(it.0, names[it.1]))
  found = shares_in_turn(funds, most, needs, first)
  is_met = taken.sum() == wanted.0 and unpayable(left, bills) == 0
  expect (found is not none) == is_met
  if found is some(shares) { expect shares[0] == taken }

  // Keeping to an order never makes it fail.
  expect (shares_among(funds, most, needs) is not none) == is_met
}

test "the check refuses a fund that's misused, overdrawn or left idle, and a need that's overpaid" {
  (funds, needs) = ([fund(10, ["Roof"]), fund(10, ["Music"])], [need(8, "Roof"), need(8, "Roof")])
  expect is_best(funds, needs, ["Roof"], [[8, 0], [2, 0]])
  expect not is_best(funds, needs, ["Roof"], [[8, 0], [1, 1]])
  expect not is_best(funds, needs, [], [[8, 0], [8, 0]])
  expect not is_best(funds, needs, ["Roof"], [[8, 0], [1, 0]])
  expect not is_best(funds, needs, ["Roof"], [[9, 0], [1, 0]])
}
