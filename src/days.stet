// The server has no time zone, so a day counts for as long as it's that day anywhere on Earth.
import time

pub fn has_come(day: time.Date, now: Moment) -> Bool { day <= time.date(now + 14h) }

pub fn has_passed(day: time.Date, now: Moment) -> Bool { day < time.date(now - 12h) }
