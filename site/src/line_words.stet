// How a line and its history are put into words.
import ../../share/entries { Entry, Method }
import ../../share/steps { Concern, Stage, Step }
import ./parts { dollars }
import ./words { Say, item_name, say }

pub fn name(entry: Entry) -> Text {
  if entry is :goods(goods) { item_name(goods.title) } else { say(:money_handed_over) }
}

// How many there were, if that's worth saying.
pub fn count(entry: Entry) -> Int? {
  :goods(goods) = entry else return none
  if entry.is_payment() and goods.quantity == 1 { none } else { Int(goods.quantity) }
}

// This is for a label, which can't have markup. Elsewhere, draw a `line_views.Title`.
pub fn title(entry: Entry) -> Text {
  if count(entry) is some(number) { "{name(entry)} × {number}" } else { name(entry) }
}

pub fn price(entry: Entry) -> Text {
  if entry.is_donation() { say(:donated) } else { dollars(entry.cost()) }
}

pub table method(of: Method) -> Say {
  :cash     => :cash
  :check    => :bank_check
  :card     => :card
  :transfer => :transfer
}

pub table stage(of: Stage) -> Say {
  :waiting    => :is_waiting
  :questioned => :is_questioned
  :confirmed  => :is_confirmed
  :returned   => :is_returned
  :accepted   => :is_accepted
  :withdrawn  => :is_withdrawn
  :moved      => :is_moved
}

pub table concern(of: Concern) -> Say {
  :not_received => :not_received
  :wrong_number => :wrong_number
  :damaged      => :damaged
  :wrong_price  => :wrong_price
  :other        => :other_concern
  :not_paid     => :not_paid
  :wrong_amount => :wrong_amount
}

// The reasons that a family can pick from.
pub fn concerns(entry: Entry) -> List<Concern> {
  if entry.is_payment() { return [:not_paid, :wrong_amount, :other] }
  [:not_received, :wrong_number, :damaged, :wrong_price, :other]
}

// The heading above the lines that a family is asked about, and the hint under it.
pub fn asking(entries: [Entry]) -> (Say, Say) {
  payments = entries.count(entry => entry.is_payment())
  if payments == 0 { return (:did_these_reach_you, :say_yes_only) }
  if payments == entries.size { return (:were_these_paid, :say_yes_if_paid) }
  (:reached_and_paid, :say_yes_to_either)
}

pub fn who_did_what(step: Step, by: Text) -> Say {
  match step {
    :entered(_) => :entered_by(by)
    :corrected(_) => :corrected_by(by)
    :attached => :receipt_from(by)
    :replied(_) => :reply_from(by)
    :withdrawn(_) => :withdrawn_by(by)
    :moved_out => :moved_out_by(by)
    :moved_in(_) => :moved_in_by(by)
    :confirmed => :confirmed_by(by)
    :questioned(_) => :questioned_by(by)
    :accepted => :accepted_by(by)
    :returned(_) => :returned_by(by)
  }
}
