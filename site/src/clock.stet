// Today, by the browser's own calendar.
import locale
import time { Date }

// This is none if the browser doesn't know its time zone.
pub fn today_if_known() -> Date? { locale.local_date(Clock.now()) }

pub fn today() -> Date { today_if_known() else panic("the clock has no date") }
