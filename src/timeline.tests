import ./scenes { day }

type Day = Int where 1 <= it <= 6

fn march(number: Int) -> time.Date { day("2027-03-0{number}") }

test "the peak is the highest of the totals at the end of each day, in whatever order they come" (
  entries: List<(Day, i8)>,
  from: Day?,
) {
  movements = entries.map(it => Movement { on: march(it.0), amount: Pounds.units(it.1) })
  totals = List.filled_by(7, last => entries.filter(it => it.0 <= last).sum(it => Int(it.1)))
  expect peak(movements, from.map(it => march(it))).units == totals[(from else 0)..].max()
}
