// A total that rises and falls by the day. What's dated on one day counts together.
import time
import ../share/money { Pounds }

// The amount is negative if it takes the total down.
pub data Movement { on: time.Date, amount: Pounds }

// Whether something of this date counts before `day`. With no day, everything counts.
pub fn is_before(date: time.Date, day: time.Date?) -> Bool { day is not some(it) or date < it }

pub spec fn pence_before(movements: [Movement], day: time.Date?) -> Int {
  movements.sum(it => if is_before(it.on, day) { it.amount.units } else { 0 })
}

// The most that the total has stood at, at the end of `from` or of any later day. With no `from`,
// it's the most on any day at all.
pub fn peak(movements: [Movement], from: time.Date? = none) -> Pounds {
  claim every day: time.Date? {
    if takes_in(day, from) { pence_before(movements, day) <= result.units }
  }

  claim any day: time.Date? {
    takes_in(day, from) and pence_before(movements, day) == result.units
  }

  // It's highest either at the end, or just before a fall.
  var most = total_before(movements, none)
  for at, it in movements {
    invariant pence_before(movements, none) <= most.units and every fall in movements[..at] {
      if fall.amount < 0 and takes_in(fall.on, from) {
        pence_before(movements, fall.on) <= most.units
      }
    }

    invariant any day: time.Date? {
      takes_in(day, from) and pence_before(movements, day) == most.units
    }

    if it.amount < 0 and takes_in(it.on, from) { most = max(most, total_before(movements, it.on)) }
  }

  prove every day: time.Date? {
    if takes_in(day, from) { pence_before(movements, day) <= most.units }
  } by {
    rises_until_it_falls(movements, day)
  }

  most
}

// Whether the total before `day` includes what's dated `from`.
pub fn takes_in(day: time.Date?, from: time.Date?) -> Bool {
  from is not some(date) or is_before(date, day)
}

fn total_before(movements: [Movement], day: time.Date?) -> Pounds {
  claim result.units == pence_before(movements, day)

  movements.sum(it => if is_before(it.on, day) { it.amount } else { 0 })
}

proof fn rises_until_it_falls(movements: [Movement], day: time.Date?) {
  claim pence_before(movements, day) <= pence_before(movements, none) or any fall in movements {
    fall.amount < 0
      and not is_before(fall.on, day)
      and pence_before(movements, day) <= pence_before(movements, fall.on)
  }

  falls = movements.filter(it => it.amount < 0 and not is_before(it.on, day))
  if falls.min_by(it => it.on) is some(first) {
    prove every it in falls { not it.on < first.on }
    prove pence_before(movements, day) <= pence_before(movements, first.on)
  } else {
    prove pence_before(movements, day) <= pence_before(movements, none)
  }
}
