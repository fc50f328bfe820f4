// Dates as the chapel writes them, wherever the reader is.
import locale
import time

const zone = "Europe/London"

pub fn today() -> time.Date { day_of(Clock.now()) }
pub fn day_of(at: Moment) -> time.Date { locale.local_date(at, zone) else time.date(at) }
pub fn day_and_time(at: Moment) -> Text { locale.date_time(at, zone: zone) }
