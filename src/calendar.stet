// The chapel's own dates, which in summer aren't always those of UTC.
import time
import tzdata

pub fn date_at(moment: Moment) -> time.Date {
  uk = tzdata.load("Europe/London") else panic("tzdata has every zone")
  uk.to_local(moment).date
}

// The Methodist year starts on 1 September. This gives the calendar year that it starts in.
pub fn year_of(day: time.Date) -> Int {
  if day.month >= 9 { day.year } else { day.year - 1 }
}

test "half past eleven in UTC is already tomorrow in summer, but not in winter" {
  expect time.parse("2027-06-30T23:30:00Z").map(it => "{date_at(it)}") == "2027-07-01"
  expect time.parse("2027-12-30T23:30:00Z").map(it => "{date_at(it)}") == "2027-12-30"
}
