// A purchase's bills and refunds in words, and what its dialogs say of them and of its increases.
import locale
import ../../share/money { pounds }
import ../../src/purchases { BillLine, PurchasePage, RefundLine }

pub fn describe_bill(bill: BillLine) -> Text {
  (payment, reference) = (bill.payment, bill.payment.reference)
  text = "{pounds(payment.amount)} was paid on {locale.date(payment.paid_on, :long)}"
  if reference.is_blank() { text } else { "{text}, with the reference {reference}" }
}

pub fn describe_refund(refund: RefundLine) -> Text {
  "{pounds(refund.repayment.amount)} of it was refunded on {locale.date(refund.repayment.refunded_on, :long)}"
}

// A dialog covers the page, so it repeats these for someone who might enter one again.
pub view AlreadyRecorded(bills: List<BillLine>) {
  if not bills.is_empty() {
    <div class="recorded">
      <strong>"Already recorded"</strong>
      <ul>
        for number, bill in bills key number {
          <li>
            "{describe_bill(bill)}."
            for at, refund in bill.refunds key at { " {describe_refund(refund)}." }
          </li>
        }
      </ul>
    </div>
  }
}

// For a dialog, which says so if an increase is approved while it's open.
pub view NewIncrease(page: PurchasePage) {
  var at_first = page.increased_by

  if page.increased_by > @at_first {
    <p class="alert warning" role="status">
      "An increase of {pounds(page.increased_by - @at_first)} has just been approved, and is counted here."
    </p>
  }
}

pub fn has_open_increase(page: PurchasePage) -> Bool { page.increases.any(it => it.stage is :open) }

pub view EndsIncrease(page: PurchasePage) {
  if has_open_increase(page) {
    <p>"The increase that's being voted on will be withdrawn."</p>
  }
}
