// Finds which funds pay for which needs. It's the augmenting-path method for a maximum flow: when a
// need's own funds run out, other needs are moved to make room for it.
import ../../share/scope { Purpose }
import ./arrangement { ceiling, covers, Fund, is_allowed, is_best, Need, Shares, total }

// `tight` is the purposes whose funds ran out, which explains any need that's left short.
pub data Arrangement { shares: Shares, tight: List<Purpose> }

// Earlier needs are served first. The narrowest funds are used first, even if other needs have to
// move for that, and of those the earliest.
pub fn arrange(funds: [Fund], needs: [Need]) -> Arrangement {
  claim is_allowed(funds, needs, result.shares)

  // It pays all that the purposes which ran out allow, so those explain any shortfall exactly.
  claim total(result.shares) == ceiling(funds, needs, result.tight)

  // No other way of using the funds pays a penny more.
  claim every other: Shares {
    if is_allowed(funds, needs, other) { total(other) <= total(result.shares) }
  }

  // Nobody is told that the money isn't there when it is.
  claim every other: Shares {
    if is_allowed(funds, needs, other) and covers(needs, other) { covers(needs, result.shares) }
  }

  var search = Search(funds, needs)
  for n, need in needs { search.fill(n, need) }
  (shares, tight) = (search.shares, search.tight)

  // The search isn't proved, so its answer is checked on every call.
  if not is_best(funds, needs, tight, shares) { panic("the search's answer failed its check") }

  prove every other: Shares {
    if is_allowed(funds, needs, other) { total(other) <= total(shares) }
  } by {
    arrangement.nothing_beats_the_ceiling(funds, needs, tight, other)
  }

  prove every other: Shares {
    if is_allowed(funds, needs, other) and covers(needs, other) { covers(needs, shares) }
  } by {
    arrangement.paying_as_much_covers(funds, needs, other, shares)
  }

  Arrangement { shares, tight }
}

// Shares that meet every need, if the first may take no more from each fund than `most` says.
// That it finds a way whenever there is one is only tested.
pub fn shares_among(funds: [Fund], most: [Int], needs: [Need]) -> Shares? {
  proved require most.size == funds.size and needs.size > 0
  claim if result is some(shares) { meets_all(funds, most, needs, shares) }

  var search = Search(funds, needs)
  search.limits = most.list()
  for n, need in needs { search.fill(n, need) }
  if not search.tight.is_empty() { return none }
  checked(funds, most, needs, search.shares)
}

// The same, but the first need takes from one fund at a time: `first`, and then the rest in their
// order. Each gives all that the other needs can do without.
pub fn shares_in_turn(funds: [Fund], most: [Int], needs: [Need], first: Int) -> Shares? {
  proved require most.size == funds.size and needs.size > 0
  claim if result is some(shares) { meets_all(funds, most, needs, shares) }

  var search = Search(funds, needs)
  search.limits = most.list()
  for n in 1..needs.size { search.fill(n, needs[n]) }
  if not search.tight.is_empty() { return none }

  var wanted = needs[0].pence
  for fund in usable_funds(funds, needs[0]).sorted_by(it => it != first) {
    search.usable[0] = [fund]
    search.fill(0, Need { ..needs[0], pence: wanted })
    wanted -= search.shares[0][fund]
  }

  if wanted > 0 { return none }
  checked(funds, most, needs, search.shares)
}

// With no purpose tight, the ceiling is all that's needed.
spec fn meets_all(funds: [Fund], most: [Int], needs: [Need], shares: [List<Int>]) -> Bool {
  is_allowed(funds, needs, shares)
    and total(shares) == ceiling(funds, needs, [])
    and every f, share in shares[0] { share == 0 or share <= most[f] }
}

fn checked(funds: [Fund], most: [Int], needs: [Need], take shares: Shares) -> Shares {
  proved require most.size == funds.size and needs.size > 0
  claim meets_all(funds, most, needs, result)

  if not is_best(funds, needs, [], shares) { panic("the search's answer failed its check") }
  for f, share in shares[0] {
    if share != 0 and share > most[f] { panic("the search took too much from a fund") }
  }

  shares
}

type Search {
  purposes: List<Purpose>,  // by need
  usable: List<List<Int>>,  // By need, the funds that may pay for it.
  spare: List<Int>,         // by fund
  breadths: List<Int>,      // by fund
  shares: Shares,
  limits: List<Int>? = none,  // By fund, the most that the first need may take.
  tight: List<Purpose> = [],
}

// A need that the search has reached. Each but the first could hand some of a fund over to one that
// was reached earlier, if it found that money elsewhere.
type Visit { need: Int, handover: Handover? = none }
type Handover { fund: Int, to_visit: Int }

// A fund with money to spare, and the visit to a need that can use it.
type Room { fund: Int, visit: Int }

fn Search.new(funds: [Fund], needs: [Need]) -> Search {
  Search {
    purposes: needs.map(need => need.purpose),
    usable: needs.map(need => usable_funds(funds, need)),
    spare: funds.map(fund => Int(fund.pence)),
    breadths: funds.map(fund => fund.scope.breadth()),
    shares: needs.map(_ => List.filled(funds.size, 0)),
  }
}

fn usable_funds(funds: [Fund], need: Need) -> List<Int> {
  var usable = List<Int>()
  for f, fund in funds {
    if fund.scope.allows(need.purpose) { usable.push(f) }
  }

  usable
}

fn Search.fill(edit self, n: Int, need: Need) {
  var wanted: Int = need.pence
  while wanted > 0 {
    (visits, found) = @look_for_room(n)
    room = found else return @mark_tight(visits)
    wanted -= @pass_along(visits, room, wanted)
  }
}

// Searches outward from a need for the narrowest fund that has money to spare. Of those it takes
// the nearest, so that few other needs are moved.
fn Search.look_for_room(self, n: Int) -> (List<Visit>, Room?) {
  var visits: List<Visit> = [Visit { need: n }], best: Room? = none, at = 0
  var is_reached = List.filled_by(@shares.size, need => need == n)
  var is_tried = List.filled(@spare.size, false)
  while at < visits.size {
    for fund in @usable[visits[at].need] {
      if is_tried[fund] or @allowance(visits[at].need, fund) <= 0 { continue }
      is_tried[fund] = true
      if @is_better(fund, than: best) { best = Room { fund, visit: at } }
      for other, row in @shares {
        if row[fund] == 0 or is_reached[other] { continue }
        is_reached[other] = true
        visits.push(Visit { need: other, handover: Handover { fund, to_visit: at } })
      }
    }

    at += 1
  }

  (visits, best)
}

// How much more a need may take from a fund, if the fund has it.
fn Search.allowance(self, need: Int, fund: Int) -> Int {
  if need == 0 and @limits is some(most) { most[fund] - @shares[0][fund] } else { Int.max_value() }
}

fn Search.is_better(self, fund: Int, than: Room?) -> Bool {
  @spare[fund] > 0 and (than is not some(room) or @breadths[fund] < @breadths[room.fund])
}

// Uses the room, and has each need on the way back to the first hand over as much. Returns how much
// that was.
fn Search.pass_along(edit self, visits: [Visit], room: Room, wanted: Int) -> Int {
  var amount = min(wanted, @spare[room.fund]), at = room.visit
  amount = min(amount, @allowance(visits[at].need, room.fund))
  while visits[at].handover is some(handover) {
    amount = min(amount, @shares[visits[at].need][handover.fund])
    at = handover.to_visit
    amount = min(amount, @allowance(visits[at].need, handover.fund))
  }

  at = room.visit
  @spare[room.fund] -= amount
  @shares[visits[at].need][room.fund] += amount
  while visits[at].handover is some(handover) {
    @shares[visits[at].need][handover.fund] -= amount
    at = handover.to_visit
    @shares[visits[at].need][handover.fund] += amount
  }

  amount
}

fn Search.mark_tight(edit self, visits: [Visit]) {
  for visit in visits {
    purpose = @purposes[visit.need]
    if not @tight.has(purpose) { @tight.push(purpose) }
  }
}
