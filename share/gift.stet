import time
import ./money { Amount, Pounds }
import ./scope { Scope }
import ./wording { Note, Title }

// All of this is shown to every member.
pub data Gift {
  title: Title,
  amount: Amount,
  received_on: time.Date,
  scope: Scope,
  note: Note = "",
}

// What has become of some money. `spent` is bills less their refunds, and `set_aside` is for
// what's approved but not yet paid.
pub data Balance { given: Pounds = 0, spent: Pounds = 0, set_aside: Pounds = 0 }

pub fn Balance.free(self) -> Pounds { @given - @spent - @set_aside }
