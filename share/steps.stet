// The steps that a line goes through once it has been entered.
import ./entries { Entry }

pub type Remark = Text where it.char_count() <= 500, "Keep this to 500 characters."

pub type Reason = Text
  where not it.is_blank() and it.char_count() <= 500, "Write a note of up to 500 characters."

// A family picks one of these, so they can question a line without writing in the staff's language.
// A payment has its own, so that a question reads the same if its line is later corrected.
pub type Concern =
  | not_received
  | wrong_number
  | damaged
  | wrong_price
  | other
  | not_paid
  | wrong_amount

pub data Question { concern: Concern, remark: Remark = "" }

pub type Step =
  | entered(Entry)
  | corrected(Entry)
  | attached
  | replied(Reason)
  | withdrawn(Reason)
  | confirmed
  | questioned(Question)
  | accepted
  | returned(Reason)
  | moved_out  // These two don't name the other sheet, since a family is sent every step.
  | moved_in(Entry)

// A step without its details, for asking who may take it and when.
pub type Action =
  | enter
  | correct
  | attach
  | reply
  | withdraw
  | move
  | confirm
  | question
  | accept
  | send_back

pub fn Step.action(self) -> Action {
  match self {
    :entered(_) | :moved_in(_) => :enter
    :corrected(_) => :correct
    :attached => :attach
    :replied(_) => :reply
    :withdrawn(_) => :withdraw
    :moved_out => :move
    :confirmed => :confirm
    :questioned(_) => :question
    :accepted => :accept
    :returned(_) => :send_back
  }
}

// Where a line stands, which says whose turn it is.
pub type Stage = waiting | questioned | confirmed | returned | accepted | withdrawn | moved
