// How a line and its history are put into words.
import locale
import ../../share/entries { Entry, Method }
import ../../share/steps { Concern, Stage, Step }
import ../../src/shown_bills { ShownBill }
import ../../src/shown_lines { ShownEvent, ShownLine }
import ./parts { dollars }
import ./words { Say, item_name, say }

pub fn title(entry: Entry) -> Text {
  match entry {
    :goods(goods) if entry.is_payment() and goods.quantity == 1 => item_name(goods.title)
    :goods(goods) => "{item_name(goods.title)} × {goods.quantity}"
    :handover(_) => say(:money_handed_over)
  }
}

pub fn price(entry: Entry) -> Text {
  if entry.is_donation() { say(:donated) } else { dollars(entry.cost()) }
}

// When it came, from where or in what form, and toward which bill.
pub fn circumstances(entry: Entry, bills: [ShownBill]) -> Text {
  how = match entry {
    :goods(goods) => Text(goods.source)
    :handover(handover) => say(method(handover.method))
  }

  var text = locale.date(entry.date())
  if not how.is_blank() { text.add(" · {how}") }
  if entry.bill_id() is some(id) and bills.first_where(it => it.id == id) is some(bill) {
    text.add(" · {say(:toward_bill(bill.terms.title, locale.date(bill.terms.due)))}")
  }

  text
}

pub table method(of: Method) -> Say {
  :cash     => :cash
  :check    => :bank_check
  :card     => :card
  :transfer => :transfer
}

pub table stage(of: Stage) -> Say {
  :waiting    => :is_waiting
  :questioned => :is_questioned
  :confirmed  => :is_confirmed
  :returned   => :is_returned
  :accepted   => :is_accepted
  :withdrawn  => :is_withdrawn
  :moved      => :is_moved
}

pub table concern(of: Concern) -> Say {
  :not_received => :not_received
  :wrong_number => :wrong_number
  :damaged      => :damaged
  :wrong_price  => :wrong_price
  :other        => :other_concern
  :not_paid     => :not_paid
  :wrong_amount => :wrong_amount
}

// The reasons that a family can pick from.
pub fn concerns(entry: Entry) -> List<Concern> {
  if entry.is_payment() { return [:not_paid, :wrong_amount, :other] }
  [:not_received, :wrong_number, :damaged, :wrong_price, :other]
}

// The heading above the lines that a family is asked about, and the hint under it.
pub fn asking(entries: [Entry]) -> (Say, Say) {
  payments = entries.count(entry => entry.is_payment())
  if payments == 0 { return (:did_these_reach_you, :say_yes_only) }
  if payments == entries.size { return (:were_these_paid, :say_yes_if_paid) }
  (:reached_and_paid, :say_yes_to_either)
}

pub fn who_did_what(event: ShownEvent, line: ShownLine) -> Text {
  name = event.name

  // Only the staff are told which family it was, so these two aren't translated.
  if event.step is :moved_out and line.moved_to is some(to) {
    return "Moved to {to.family} by {name}"
  }

  if event.step is :moved_in(_) and line.came_from is some(from) {
    return "Moved here from {from.family} by {name}"
  }

  say(match event.step {
    :entered(_) => :entered_by(name)
    :corrected(_) => :corrected_by(name)
    :attached => :receipt_from(name)
    :replied(_) => :reply_from(name)
    :withdrawn(_) => :withdrawn_by(name)
    :moved_out => :moved_out_by(name)
    :moved_in(_) => :moved_in_by(name)
    :confirmed => :confirmed_by(name)
    :questioned(_) => :questioned_by(name)
    :accepted => :accepted_by(name)
    :returned(_) => :returned_by(name)
  })
}

// What was written at that step, if anything was.
pub fn detail(step: Step, bills: [ShownBill]) -> Text? {
  match step {
    :entered(entry) | :moved_in(entry) | :corrected(entry) =>
      "{title(entry)} · {price(entry)} · {circumstances(entry, bills)}"
    :replied(reason) | :withdrawn(reason) | :returned(reason) => Text(reason)
    :questioned(question) => Text("{say(concern(question.concern))} {question.remark}".trim())
    :attached | :moved_out | :confirmed | :accepted => none
  }
}
