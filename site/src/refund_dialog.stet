// Where the treasurer records that some of a bill has come back.
import calls
import locale
import time
import ../../share/money { Amount, pounds }
import ../../src/forecast { Line }
import ../../src/purchases { BillLine, PurchasePage }
import ../../src/refunds { ShownRefund }
import ./dates
import ./entries { AlreadyRecorded }
import ./fields { Field, FormButtons, FormDialog, MoneyField }
import ./funding { Sources }

pub view RefundDialog(page: PurchasePage, number: Size, bill: BillLine, on.close) {
  var refunded_on: time.Date? = dates.today()
  var amount: Amount? = none
  live can_preview = @amount is some(typed) and typed <= bill.unrefunded

  // A query can't be left out, so it's asked even while the amount is wrong. That answer isn't
  // shown.
  live answer = Server.refunds.preview(page.id, number, @amount else bill.payment.amount)
  live shares: List<Line> = if @can_preview and @answer is some(some(lines)) { lines } else { [] }
  live decision = calls.deciding_on(ShownRefund {
    id: page.id,
    bill: number,
    entries: page.entries,
    shares: @shares,
  })

  <FormDialog
    title="A refund of the {pounds(bill.payment.amount)} paid on {locale.date(bill.payment.paid_on)}"
    on.close={on.close()}
  >
    <AlreadyRecorded bills={page.bills}/>
    <form
      on.submit={
        await Server.refunds.record(@decision.seen, form)
        on.close()
      }
    >
      <div class="columns pair">
        <MoneyField label="Amount refunded" name="amount" value={edit @amount} autofocus/>
        <Field
          label="Refunded on"
          name="refunded_on"
          type="date"
          value={edit @refunded_on}
          required
        />
      </div>
      <Field
        label="Reason"
        hint="For a payment that was entered by mistake, give the date of its bill."
        name="reason"
        autocomplete="off"
        required
      />
      if not @shares.is_empty() {
        <p>
          if page.stage is :paid {
            "It goes back to these gifts, and is freed."
          } else {
            "It goes back to these gifts, and adds to what's left to pay."
          }
        </p>
        <Sources lines={@shares}/>
      }
      <p class="muted">"This can't be undone. The bill stays as it was."</p>

      // With no shares to wait for, a press is let through so that its refusal can say why.
      <FormButtons
        submit="Record the refund"
        is_waiting={@can_preview and @answer is none}
        on.cancel={on.close()}
      />
    </form>
  </FormDialog>
}
