// What the dialogs for a bill, a closing and a withdrawal say of their purchase's increases.
import ../../share/money { pounds }
import ../../src/purchases { PurchasePage }

// Says so if an increase is approved while its dialog is open.
pub view JustIncreased(page: PurchasePage) {
  var at_first = page.increased_by

  if page.increased_by > @at_first {
    <p class="alert warning" role="status">
      "An increase of {pounds(page.increased_by - @at_first)} has just been approved, and is counted here."
    </p>
  }
}

pub fn has_open_increase(page: PurchasePage) -> Bool { page.increases.any(it => it.stage is :open) }

pub view EndsIncrease(page: PurchasePage) {
  if has_open_increase(page) {
    <p>"The increase that's being voted on will be withdrawn."</p>
  }
}
