// The viewer's own date, which the server doesn't know.
import locale
import time

pub fn today() -> time.Date { locale.local_date(Clock.now()) else time.date(Clock.now()) }

// Markup can't ask the clock, and a page may be left open past midnight.
pub var date = today()

task follow_the_date {
  loop {
    await sleep(1m)
    @date = today()
  }
}

pub fn has_passed(day: time.Date) -> Bool { day < @date }
