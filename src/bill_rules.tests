// These tests break each rule about bills on purpose, as state.tests does for the others.
import ../share/entries { Entry, Goods }
import ./bill { Cancellation }
import ./line { Event }
import ./helpers/samples { handover, payment, rent, today }

fn rent_from(by_id: Str) -> Bill { Bill { terms: rent(), by_id, at: Moment.epoch() } }

fn cancelled(bill: Bill, by_id: Str, at: Moment = Moment.epoch()) -> Bill {
  Bill { ..bill, cancellation: Cancellation { reason: "They moved.", by_id, at } }
}

fn state_with_bill(bill: Bill?, line: Line? = none) -> State {
  var sample = state_with(line)
  if bill is some(saved) {
    sample.bills.put(("haddad", "rent"), Private("haddad", saved))
  }

  sample
}

// Returns who may turn the bill into the one that's made from their own id.
fn who_may_write(was: Bill?, now: fn(Str) -> Bill, owner: Str = "haddad") -> List<Person> {
  who_may_change(state_with_bill(was), (current, person) => {
    current.bills.put(("haddad", "rent"), Private(owner, now(person.name)))
  })
}

test "only the family's caseworker adds a bill, in their own name" {
  expect who_may_write(none, me => rent_from(me)) == [:cam]
  expect who_may_write(none, _ => rent_from("someone")) == []
  expect who_may_write(none, me => Bill { ..rent_from(me), at: Moment.epoch() + 1h }) == []
  expect who_may_write(none, me => cancelled(rent_from(me), me)) == []
}

test "a bill belongs to the family whose sheet it's on" {
  expect who_may_write(none, me => rent_from(me), owner: "okoro") == []
}

test "the caseworker or a supervisor cancels a bill, in their own name" {
  bill = rent_from("cam")
  expect who_may_write(bill, me => cancelled(bill, me)) == [:cam, :sue, :ali]
  expect who_may_write(bill, _ => cancelled(bill, "someone")) == []
  expect who_may_write(bill, me => cancelled(bill, me, Moment.epoch() + 1h)) == []
}

test "a bill is never edited or deleted, and stays cancelled" {
  (bill, cheaper) = (rent_from("cam"), Bill { ..rent_from("cam"), terms: rent(1) })
  expect who_may_write(bill, _ => cheaper) == []
  expect who_may_write(bill, me => cancelled(cheaper, me)) == []
  expect who_may_write(cancelled(bill, "someone"), _ => bill) == []
  expect who_may_write(cancelled(bill, "someone"), me => cancelled(bill, me)) == []

  before = state_with_bill(bill)
  expect who_may_change(before, (current, _) => current.bills.remove(("haddad", "rent"))) == []
}

// Returns who may enter this line, or correct `was` to it, on a sheet with this bill.
fn who_may_enter(bill: Bill, entry: Entry, was: Entry? = none) -> List<Person> {
  before = state_with_bill(bill, was.map(earlier => Line { entry: earlier }))
  step: Step = if was is none { :entered(entry) } else { :corrected(entry) }
  who_may_change(before, (current, person) => {
    event = Event { step, by_id: person.name, at: Moment.epoch() }
    current.put_line("haddad", "1", Line { entry, history: [event] })
  })
}

test "a payment is a purchase toward an open bill of its sheet" {
  bill = rent_from("cam")
  expect who_may_enter(bill, payment("rent", 5)) == [:cam]
  expect who_may_enter(bill, payment("gas", 5)) == []

  gift = Goods { need_id: none, bill_id: "rent", title: "Rent", origin: :donated, date: today() }
  expect who_may_enter(bill, :goods(gift)) == []
  expect who_may_enter(bill, :goods(Goods { ..gift, need_id: "bed", origin: :bought(5) })) == []

  closed = cancelled(bill, "sue")
  expect who_may_enter(closed, payment("rent", 5)) == []
  expect who_may_enter(closed, payment("rent", 5), was: payment("gas", 5)) == []
  expect who_may_enter(closed, payment("rent", 5), was: payment("rent", 4)) == [:cam]
}

// Of their $1,000, $300 is held back.
test "money that's kept for bills can't be handed over" {
  bill = Bill { ..rent_from("cam"), terms: rent(500) }
  expect who_may_enter(bill, handover(200)) == [:cam]
  expect who_may_enter(bill, handover(200.01), was: each(none, handover(5), payment("rent", 500)))
    == []
  expect who_may_enter(bill, handover(600), was: handover(700)) == [:cam]
  expect who_may_enter(cancelled(bill, "sue"), handover(700)) == [:cam]
}
