import locale
import time { Date }

// By the browser's own calendar.
pub fn today() -> Date {
  locale.local_date(Clock.now()) else panic("the clock has no date")
}
