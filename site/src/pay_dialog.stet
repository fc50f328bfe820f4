// Where the treasurer marks a bill as paid.
import calls
import time
import ../../share/money { Amount, pounds }
import ../../src/bills { Bill }
import ../../src/purchases { PurchasePage }
import ./dates
import ./fields { Field, FormButtons, FormDialog, MoneyField }
import ./funding { Sources, Squeezed }

pub view PayButton(page: PurchasePage) {
  live decision = calls.deciding_on(Bill { id: page.id, sources: page.sources })
  live cost = page.proposal.cost
  var is_open = false
  var paid_on: time.Date? = none
  var amount: Amount? = none

  fn open() {
    (@paid_on, @amount, @is_open) = (some(dates.today()), some(@cost), true)
  }

  <button class="primary" on.click={open()}>"Mark as paid"</button>
  if @is_open {
    <FormDialog title="The bill for “{page.proposal.title}”" on.close={@is_open = false}>
      <form on.submit={await Server.bills.pay(@decision.seen, form)}>
        <div class="columns pair">
          <MoneyField label="Amount paid" name="amount" value={edit @amount}/>
          <Field label="Paid on" name="paid_on" type="date" value={edit @paid_on} required/>
        </div>
        <Field label="Cheque number or reference" name="reference" autocomplete="off"/>
        if @amount is some(typed) and typed <= @cost {
          if @paid_on is some(day) { <Outlook id={page.id} amount={typed} paid_on={day}/> }
          if typed < @cost { <p>"That frees the other {pounds(@cost - typed)}."</p> }
        }
        <p class="muted">"This can't be undone. A paid bill's sources stay fixed."</p>
        <FormButtons submit="Record the payment" on.cancel={@is_open = false}/>
      </form>
    </FormDialog>
  }
}

view Outlook(id: Text, amount: Amount, paid_on: time.Date) {
  live answer = Server.bills.preview(id, amount, paid_on)

  match @answer {
    some(some(outlook)) => {
      <Sources lines={outlook.sources}/>
      <Squeezed cause="Paying this" proposals={outlook.squeezed}/>
    }
    some(none) => <p class="alert warning">
      "The gifts that had arrived by that date can't pay this."
    </p>
    none => {}
  }
}
