import time
import ../share/money { Amount }
import ../share/needs { Title }

pub fn day(text: Str) -> time.Date { time.Date.parse(text) else panic("that's a date") }

pub fn terms_of(title: Title, amount: Amount, due: Str) -> Terms {
  Terms { title, amount, due: day(due) }
}

pub fn rent(amount: Amount = 700) -> Terms { terms_of("Rent", amount, "2027-04-01") }
