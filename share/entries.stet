// What a caseworker writes on a line of a family's sheet.
import time
import ./money { Amount, Money }
import ./needs { Quantity, Title }

pub type Source = Text where it.char_count() <= 80, "Keep this to 80 characters."

// A donation has no cost to write down, so it can't be charged to the allowance.
pub type Origin = bought(Amount) | donated

pub data Goods {
  need_id: Text?,         // This is none for something that isn't on the family's list.
  bill_id: Text? = none,  // A purchase that goes toward a bill, and not an essential, is a payment.
  title: Title,
  quantity: Quantity = 1,
  origin: Origin,
  source: Source = "",  // the shop or the donor
  date: time.Date,
}

pub type Method = cash | check | card | transfer

// Money that was given to the family to keep.
pub data Handover { amount: Amount, method: Method = :cash, date: time.Date }

pub type Entry = goods(Goods) | handover(Handover)

// What the entry takes from the allowance.
pub fn Entry.cost(self) -> Money {
  claim result >= 0

  match self {
    :goods(goods) => if goods.origin is :bought(cost) { cost } else { 0 }
    :handover(handover) => handover.amount
  }
}

pub fn Entry.date(self) -> time.Date {
  match self {
    :goods(goods) => goods.date
    :handover(handover) => handover.date
  }
}

pub fn Entry.bill_id(self) -> Text? {
  if self is :goods(goods) { goods.bill_id } else { none }
}

pub fn Entry.is_payment(self) -> Bool { @bill_id() is not none }

pub fn Entry.is_donation(self) -> Bool { self is :goods(goods) and goods.origin is :donated }
