// Plain values for any test, which need no server.
import time
import server/attachments
import server/backend_uploads { SavedFile }
import ../../share/entries { Entry, Goods, Handover, Origin }
import ../../share/money { Amount }
import ../../share/needs { Essential, Household, Quantity, Title }
import ../../share/steps { Action, Question, Step }
import ../../share/terms { Terms }
import ../line { Event, Line, Place }
import ../state { Details, UserName }

// Scenes start on this day.
pub fn today() -> time.Date { time.Date.of(2027, 3, 1) else panic("that's a date") }

pub fn day(text: Str) -> time.Date { time.Date.parse(text) else panic("that's a date") }

pub const bed = Essential { name: "Bed", picture: :bed, list_price: 100 }

pub fn details_for(name: UserName, caseworker_id: Str, allowance: Amount = 1_000) -> Details {
  Details {
    name,
    household: Household { adults: 2, children: 1 },
    arrived: today(),
    caseworker_id,
    allowance,
  }
}

pub fn goods(title: Title, quantity: Quantity, origin: Origin, need_id: Text? = none) -> Entry {
  :goods(Goods { need_id, title, quantity, origin, date: today() })
}

pub fn payment(bill_id: Str, amount: Amount, title: Title = "Rent") -> Entry {
  :goods(Goods {
    need_id: none,
    bill_id: Text(bill_id),
    title,
    origin: :bought(amount),
    date: today(),
  })
}

pub fn handover(amount: Amount) -> Entry { :handover(Handover { amount, date: today() }) }

pub fn terms_of(title: Title, amount: Amount, due: Str) -> Terms {
  Terms { title, amount, due: day(due) }
}

pub fn rent(amount: Amount = 700) -> Terms { terms_of("Rent", amount, "2027-04-01") }

pub const not_received = Question { concern: :not_received }

pub fn saved_receipt(contents: Str) -> SavedFile {
  SavedFile {
    file: attachments.fake_file(contents),
    name: "beds.pdf",
    media_type: "application/pdf",
  }
}

// Takes each of the steps that's possible when its turn comes.
pub fn line_after(steps: [Step]) -> Line {
  var line = Line { entry: goods("Bed", 1, :bought(100)) }
  (by_id, at) = ("someone", Moment.epoch())
  for step in steps {
    if line.obstacle(step.action()) is not none { continue }
    line = match step {
      :attached => line.after_attaching(saved_receipt("$100"), by_id, at)
      :moved_out => line.after_moving(Place { family_id: "okoro", id: "1" }, by_id, at)
      else => line.after(Event { step, by_id, at })
    }
  }

  line
}

pub fn possible_after(steps: [Step]) -> List<Action> {
  Action.all.filter(action => line_after(steps).obstacle(action) is none)
}

// A scene is too long for `simulate` to try many orders by itself, so each race generates these.
pub type Delay = Int where 0 <= it <= 3
