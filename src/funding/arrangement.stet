// What it means to pay for purchases out of gifts, and why a given way of doing it can't be
// bettered. Amounts are in pence. search.stet finds an arrangement, and this file judges it.
import ../../share/scope { Purpose, Scope }

// What's left of a gift once the paid bills have been taken out.
pub data Fund { pence: Size, scope: Scope }

// A purchase that hasn't been paid.
pub data Need { pence: Size, purpose: Purpose }

// `shares[n][f]` is how much of need n comes from fund f.
pub type Shares = List<List<Int>>

// Whether no fund is used outside its purposes or beyond its amount, and no need gets too much.
pub spec fn is_allowed(funds: [Fund], needs: [Need], shares: [List<Int>]) -> Bool {
  shares.size == needs.size
    and (every n, row in shares { suits(funds, needs[n], row) })
    and (every f, fund in funds { column_total(shares, f) <= fund.pence })
}

spec fn suits(funds: [Fund], need: Need, row: [Int]) -> Bool {
  row.size == funds.size
    and (every f, share in row {
      share == 0 or (share > 0 and funds[f].scope.allows(need.purpose))
    })
    and row.sum() <= need.pence
}

spec fn column_total(shares: [List<Int>], f: Int) -> Int { shares.sum(row => row.get(f) else 0) }

pub spec fn total(shares: [List<Int>]) -> Int { shares.sum(row => row.sum()) }

// Whether every need is met in full.
pub spec fn covers(needs: [Need], shares: [List<Int>]) -> Bool {
  every n, need in needs { shares.get(n)?.sum() == need.pence }
}

// Whether this fund could pay for any of these purposes.
pub fn Fund.serves(self, purposes: [Purpose]) -> Bool {
  purposes.any(purpose => @scope.allows(purpose))
}

// A limit on what any arrangement can pay. The needs for the `tight` purposes get no more than the
// funds that serve those purposes hold, and each other need gets no more than it asks for.
pub spec fn ceiling(funds: [Fund], needs: [Need], tight: [Purpose]) -> Int {
  funds.sum(fund => fund.limit(tight)) + needs.sum(need => need.limit(tight))
}

fn Fund.limit(self, tight: [Purpose]) -> Size {
  if @serves(tight) { @pence } else { 0 }
}

fn Need.limit(self, tight: [Purpose]) -> Size {
  if tight.has(@purpose) { 0 } else { @pence }
}

// The check that's run on each answer: it's allowed, and it reaches the ceiling.
pub fn is_best(funds: [Fund], needs: [Need], tight: [Purpose], shares: [List<Int>]) -> Bool {
  claim result
    == (is_allowed(funds, needs, shares) and total(shares) == ceiling(funds, needs, tight))

  if shares.size != needs.size { return false }
  for n, row in shares {
    invariant every done in 0..n { suits(funds, needs[done], shares[done]) }

    if not row_passes(funds, needs[n], row) { return false }
  }

  for f, fund in funds {
    if drawn_from(shares, f) > fund.pence { return false }
  }

  limit = funds.sum(fund => fund.limit(tight)) + needs.sum(need => need.limit(tight))
  shares.sum(row => row.sum()) == limit
}

fn drawn_from(shares: [List<Int>], f: Int) -> Int {
  claim result == column_total(shares, f)

  shares.sum(row => row.get(f) else 0)
}

fn row_passes(funds: [Fund], need: Need, row: [Int]) -> Bool {
  claim result == suits(funds, need, row)

  if row.size != funds.size { return false }
  for f, share in row {
    if share < 0 or (share > 0 and not funds[f].scope.allows(need.purpose)) { return false }
  }

  row.sum() <= need.pence
}

// ## Proofs

pub proof fn paying_as_much_covers(
  funds: [Fund],
  needs: [Need],
  full: [List<Int>],
  shares: [List<Int>],
) {
  require is_allowed(funds, needs, full), covers(needs, full)
  require is_allowed(funds, needs, shares), total(shares) >= total(full)
  claim covers(needs, shares)

  prove every n in 0..needs.size { shares[n].sum() <= full[n].sum() }
  prove every count in 0..=needs.size {
    total(shares[..count]) <= total(full[..count]) and every n in 0..count {
      total(full[..count]) - total(shares[..count]) >= full[n].sum() - shares[n].sum()
    }
  }
}

pub proof fn nothing_beats_the_ceiling(
  funds: [Fund],
  needs: [Need],
  tight: [Purpose],
  shares: [List<Int>],
) {
  require is_allowed(funds, needs, shares)
  claim total(shares) <= ceiling(funds, needs, tight)

  // Add up what's taken from the tight funds, first need by need and then fund by fund.
  columns = range_list(0, funds.size)
  sum_by_rows_or_columns(
    shares,
    columns,
    (row, f) => tight_share(funds, tight, row, f),
    row => tight_total(funds, tight, row),
    f => shares.sum(row => tight_share(funds, tight, row, f)),
  )
  prove every f in columns {
    shares.sum(row => tight_share(funds, tight, row, f)) <= funds[f].limit(tight)
  }

  prove columns.sum(f => shares.sum(row => tight_share(funds, tight, row, f)))
    <= funds.sum(fund => fund.limit(tight))

  // A need with a tight purpose can take from no other funds.
  prove every n, row in shares {
    row.sum() <= tight_total(funds, tight, row) + needs[n].limit(tight)
  } by {
    row_is_limited(funds, needs[n], tight, row)
  }

  prove every count in 0..=shares.size {
    shares[..count].sum(row => row.sum())
      <= shares[..count].sum(row => tight_total(funds, tight, row))
        + needs[..count].sum(need => need.limit(tight))
  }
}

proof fn row_is_limited(funds: [Fund], need: Need, tight: [Purpose], row: [Int]) {
  require suits(funds, need, row)
  claim row.sum() <= tight_total(funds, tight, row) + need.limit(tight)

  if tight.has(need.purpose) {
    prove every f, share in row { share == tight_share(funds, tight, row, f) }
    prove row.sum() == tight_total(funds, tight, row)
  }
}

spec fn tight_share(funds: [Fund], tight: [Purpose], row: [Int], f: Int) -> Int {
  if funds.get(f) is some(fund) and fund.serves(tight) { row.get(f) else 0 } else { 0 }
}

spec fn tight_total(funds: [Fund], tight: [Purpose], row: [Int]) -> Int {
  range_list(0, funds.size).sum(f => tight_share(funds, tight, row, f))
}
