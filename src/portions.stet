// Taking part of a list of sources.
import ../share/money { Amount, Pounds }
import ./purchase { pence_from, Source, total_pence }

// As much of the first sources as makes up the amount.
pub fn first_part(sources: [Source], amount: Pounds) -> List<Source> {
  proved require amount > 0
  claim total_pence(result) == min(amount.units, total_pence(sources))
  claim every id: Text { pence_from(result, id) <= pence_from(sources, id) }

  var used = List<Source>(), wanted = amount
  for at, source in sources {
    invariant total_pence(used) == min(amount.units, total_pence(sources[..at]))
    invariant wanted.units == amount.units - total_pence(used)
    invariant every id: Text { pence_from(used, id) <= pence_from(sources[..at], id) }

    part = Amount.of(min(wanted, source.amount)) else break
    used.push(Source { ..source, amount: part })
    wanted -= part
  }

  used
}

// What's left of the sources once `taken` has gone from them.
pub fn without(sources: [Source], taken: [Source]) -> List<Source> {
  claim total_pence(result) >= total_pence(sources) - total_pence(taken)
  claim every id: Text {
    pence_from(result, id) == max(0, pence_from(sources, id) - pence_from(taken, id))
  }

  claim if every id: Text { pence_from(taken, id) <= pence_from(sources, id) } {
    total_pence(result) == total_pence(sources) - total_pence(taken)
  }

  var rest = sources.list()
  for at, gone in taken {
    invariant total_pence(rest) >= total_pence(sources) - total_pence(taken[..at])
    invariant every id: Text {
      pence_from(rest, id) == max(0, pence_from(sources, id) - pence_from(taken[..at], id))
    }

    invariant if every id: Text { pence_from(taken[..at], id) <= pence_from(sources, id) } {
      total_pence(rest) == total_pence(sources) - total_pence(taken[..at])
    }

    rest = without_one(rest, gone)
  }

  rest
}

fn without_one(sources: [Source], gone: Source) -> List<Source> {
  spec lost = min(gone.amount.units, pence_from(sources, gone.gift_id))
  claim total_pence(result) == total_pence(sources) - lost
  claim every id: Text {
    pence_from(result, id) == pence_from(sources, id) - if id == gone.gift_id { lost } else { 0 }
  }

  var rest = List<Source>(), owed: Pounds = gone.amount
  for at, source in sources {
    invariant owed.units == max(0, gone.amount.units - pence_from(sources[..at], gone.gift_id))
    invariant total_pence(rest) == total_pence(sources[..at]) - (gone.amount.units - owed.units)
    invariant every id: Text {
      pence_from(rest, id)
        == pence_from(sources[..at], id)
          - if id == gone.gift_id { gone.amount.units - owed.units } else { 0 }
    }

    part: Pounds = if source.gift_id == gone.gift_id { min(owed, source.amount) } else { 0 }
    owed -= part
    if Amount.of(source.amount - part) is some(amount) { rest.push(Source { ..source, amount }) }
  }

  rest
}
