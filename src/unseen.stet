// Refusing a press if its purchase has gained something since the dialog was drawn. Entries and
// increases are only ever added, so a dialog just sends their count or their total.
import calls { Seen }
import ../share/money { Pounds }
import ./purchase { Purchase }

pub const unseen_entry = "This purchase has changed since you looked. Check that its newest bill or refund isn't the one that you have."

const unseen_increase =
  "An increase was approved after you looked, so nothing was saved. Check the new figures."

// For a bill, a refund or a closing, so that one cheque isn't entered twice.
pub fn check_entries(purchase: Purchase, shown: Int) {
  claim succeeds == (shown == purchase.entries())

  Seen.of(shown).check_unchanged(purchase.entries(), unseen_entry)
}

// For a last bill, a closing or a withdrawal, so that it frees no more than the dialog said.
pub fn check_increases(purchase: Purchase, shown: Pounds) {
  claim succeeds == (shown == purchase.increased_by())

  Seen.of(shown).check_unchanged(purchase.increased_by(), unseen_increase)
}
