// What a caseworker writes on a bill.
import time
import ./money { Amount }
import ./needs { Title }

pub data Terms { title: Title, amount: Amount, due: time.Date }

// How many monthly bills are added at once.
pub type Months = Int where 1 <= it <= 12, "Enter a number from 1 to 12."

pub fn earliest_due(today: time.Date) -> time.Date { months_after(today, -12) }

pub fn latest_due(today: time.Date) -> time.Date { months_after(today, 12) }

// In a shorter month, this is its last day.
pub fn months_after(day: time.Date, months: Int) -> time.Date {
  day.plus_months(months) else panic("every date here is within two years of today")
}
