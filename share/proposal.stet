// What the server and the page both know of a purchase.
import time
import ./money { Amount }
import ./scope { Purpose }
import ./wording { Note, Remark, Title }

// What the trustees vote on. `cost` is what's asked for, and no increase or bill changes it.
pub data Proposal { title: Title, purpose: Purpose, cost: Amount, reason: Note = "" }

// An increase is `granted` in place of `approved`, since it's its purchase that then holds the
// money.
pub table Stage | label: Str {
  open          | "Voting"
  approved      | "Approved"
  part_paid     | "Part paid"
  paid          | "Paid"
  declined      | "Declined"
  withdrawn     | "Withdrawn"
  granted       | "Increase approved"
}

// Whether money is set aside for it, and a bill may be paid.
pub fn Stage.is_payable(self) -> Bool { self is :approved | :part_paid }

pub table Choice | label: Str  | preposition: Str {
  in_favour      | "in favour" | "in favour of"
  against        | "against"   | "against"
}

pub type Reference = Text where it.char_count() <= 60, "Keep this to 60 characters."
pub data Payment { amount: Amount, paid_on: time.Date, reference: Reference = "" }

// Some of a bill that has come back, or that should never have been entered.
pub data Repayment { amount: Amount, refunded_on: time.Date, reason: Remark }
