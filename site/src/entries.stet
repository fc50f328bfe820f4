// A purchase's bills and refunds in words, and what they leave to pay.
import locale
import ../../share/money { Pounds, pounds }
import ../../src/purchases { BillLine, PurchasePage, RefundLine }

// A purchase with no totals isn't approved, so it has nothing to pay.
pub fn left_to_pay(page: PurchasePage) -> Pounds { page.totals?.left else 0 }

pub fn describe_bill(bill: BillLine) -> Text {
  (payment, reference) = (bill.payment, bill.payment.reference)
  text = "{pounds(payment.amount)} was paid on {locale.date(payment.paid_on, :long)}"
  if reference.is_blank() { text } else { "{text}, with the reference {reference}" }
}

pub fn describe_refund(refund: RefundLine) -> Text {
  "{pounds(refund.repayment.amount)} of it was refunded on {locale.date(refund.repayment.refunded_on, :long)}"
}

// A dialog covers the page, so it repeats these for someone who might enter one again.
pub view AlreadyRecorded(bills: List<BillLine>) {
  if not bills.is_empty() {
    <div class="recorded">
      <strong>"Already recorded"</strong>
      <ul>
        for number, bill in bills key number {
          <li>
            "{describe_bill(bill)}."
            for at, refund in bill.refunds key at { " {describe_refund(refund)}." }
          </li>
        }
      </ul>
    </div>
  }
}
