// Something that a family will have to pay, such as rent. It isn't a line, and nobody ticks it.
import ../share/steps { Reason }
import ../share/terms { Terms }

pub data Cancellation { reason: Reason, by_id: Text, at: Moment }

pub data Bill { terms: Terms, by_id: Text, at: Moment, cancellation: Cancellation? = none }

// A bill on a family's sheet, with the id that its payments name.
pub data SheetBill { id: Text, bill: Bill }

// Where a bill stands. Only the page knows the viewer's date, so it says when one that's due is
// late.
pub type Standing = cancelled | questioned | due | being_checked | paid
