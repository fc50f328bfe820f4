// A purchase's bills, in words.
import locale
import ../../share/money { pounds }
import ../../src/purchases { BillLine }

pub fn describe_bill(bill: BillLine) -> Text {
  (payment, reference) = (bill.payment, bill.payment.reference)
  text = "{pounds(payment.amount)} was paid on {locale.date(payment.paid_on, :long)}"
  if reference.is_blank() { text } else { "{text}, with the reference {reference}" }
}

// A dialog covers the page, so it repeats these for someone who might enter one again.
pub view AlreadyRecorded(bills: List<BillLine>) {
  if not bills.is_empty() {
    <div class="recorded">
      <strong>"Already recorded"</strong>
      <ul>
        for number, bill in bills key number { <li>"{describe_bill(bill)}."</li> }
      </ul>
    </div>
  }
}
