// How a line and its history are put into words.
import locale
import ../../share/entries { Entry, Method }
import ../../share/steps { Concern, Stage, Step }
import ../../src/shown_lines { ShownEvent }
import ./parts { dollars }
import ./words { Say, item_name, say }

pub fn title(entry: Entry) -> Text {
  match entry {
    :goods(goods) => "{item_name(goods.title)} × {goods.quantity}"
    :handover(_) => say(:money_handed_over)
  }
}

pub fn price(entry: Entry) -> Text {
  if entry.is_donation() { say(:donated) } else { dollars(entry.cost()) }
}

// When it came, and from where or in what form.
pub fn circumstances(entry: Entry) -> Text {
  how = match entry {
    :goods(goods) => Text(goods.source)
    :handover(handover) => say(method(handover.method))
  }

  if how.is_blank() { locale.date(entry.date()) } else { "{locale.date(entry.date())} · {how}" }
}

pub table method(of: Method) -> Say {
  :cash     => :cash
  :check    => :bank_check
  :card     => :card
  :transfer => :transfer
}

pub table stage(of: Stage) -> Say {
  :waiting    => :is_waiting
  :questioned => :is_questioned
  :confirmed  => :is_confirmed
  :returned   => :is_returned
  :accepted   => :is_accepted
  :withdrawn  => :is_withdrawn
}

pub table concern(of: Concern) -> Say {
  :not_received => :not_received
  :wrong_number => :wrong_number
  :damaged      => :damaged
  :wrong_price  => :wrong_price
  :other        => :other_concern
}

pub fn who_did_what(event: ShownEvent) -> Text {
  name = event.name
  say(match event.step {
    :entered(_) => :entered_by(name)
    :corrected(_) => :corrected_by(name)
    :attached => :receipt_from(name)
    :replied(_) => :reply_from(name)
    :withdrawn(_) => :withdrawn_by(name)
    :confirmed => :confirmed_by(name)
    :questioned(_) => :questioned_by(name)
    :accepted => :accepted_by(name)
    :returned(_) => :returned_by(name)
  })
}

// What was written at that step, if anything was.
pub fn detail(step: Step) -> Text? {
  match step {
    :entered(entry) | :corrected(entry) =>
      "{title(entry)} · {price(entry)} · {circumstances(entry)}"
    :replied(reason) | :withdrawn(reason) | :returned(reason) => Text(reason)
    :questioned(question) => Text("{say(concern(question.concern))} {question.remark}".trim())
    :attached | :confirmed | :accepted => none
  }
}
