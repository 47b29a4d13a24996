// Only the page knows a caseworker's date, so the server allows for any that it is on Earth.
import time

// The last place to reach a new date is 12 hours behind UTC.
pub fn earliest_today(now: Moment) -> time.Date { time.date(now - 12h) }

// The first is 14 hours ahead.
pub fn latest_today(now: Moment) -> time.Date { time.date(now + 14h) }
