// Where the treasurer marks a bill as paid.
import calls
import time
import ../../share/money { Amount, pounds }
import ../../src/bills { Outlook, ShownBill }
import ../../src/forecast { Line }
import ../../src/purchases { PurchasePage }
import ./dates
import ./entries { AlreadyRecorded, left_to_pay }
import ./fields { Field, FormButtons, FormDialog, MoneyField }
import ./funding { CrowdedOut, Sources, Squeezed }
import ./increase_notices { EndsIncrease, JustIncreased }

pub view PayButton(page: PurchasePage) {
  var is_open = false

  <button class="primary" on.click={@is_open = true}>"Mark as paid"</button>
  if @is_open { <PayDialog page={page} on.close={@is_open = false}/> }
}

view PayDialog(page: PurchasePage, on.close) {
  var paid_on: time.Date? = dates.today()
  var amount: Amount? = Amount.of(left_to_pay(page))
  var is_more_to_come = false
  var first_gift: Text? = none
  live left = left_to_pay(page)
  live can_preview = @paid_on is not none and @amount is some(typed) and typed <= @left

  // A query can't be left out, so it's asked even while a field is wrong. That answer isn't shown.
  live answer = Server.bills.preview(
    page.id,
    @amount else page.proposal.cost,
    @paid_on else page.proposed_on,
    @is_more_to_come,
    @first_gift,
  )
  live shown: Outlook? = if @can_preview and @answer is some(:payable(outlook)) {
    outlook
  } else {
    none
  }

  live decision = calls.deciding_on(ShownBill {
    id: page.id,
    entries: page.entries,
    // With more to come nothing is freed, so an increase is no reason to stop a press.
    increased_by: if @is_more_to_come { 0 } else { page.increased_by },
    first_gift: @first_gift,
    paid_from: @shown?.sources else [],
  })

  <FormDialog title="A bill for “{page.proposal.title}”" on.close={on.close()}>
    <AlreadyRecorded bills={page.bills}/>
    <form
      on.submit={
        await Server.bills.pay(@decision.seen, form)
        on.close()
      }
    >
      <div class="columns pair">
        <MoneyField label="Amount paid" name="amount" value={edit @amount}/>
        <Field label="Paid on" name="paid_on" type="date" value={edit @paid_on} required/>
      </div>
      <Field label="Cheque number or reference" name="reference" autocomplete="off"/>
      <GiftChoice purchase_id={page.id} chosen={edit @first_gift}/>
      <label>
        <input type="checkbox" name="is_more_to_come" checked={edit @is_more_to_come}/>
        "More is to come"
      </label>
      if @shown is some(outlook) {
        <Sources lines={outlook.sources}/>
        <CrowdedOut purchases={outlook.crowded_out}/>
        <Squeezed cause="Paying this" proposals={outlook.squeezed}/>
      } else if @can_preview and @answer is some(:refused(why)) {
        <p class="alert warning">{why}</p>
      }
      <JustIncreased page={page}/>
      if @amount is some(typed) and typed < @left {
        if @is_more_to_come {
          <p>"The other {pounds(@left - typed)} stays set aside."</p>
        } else {
          <p>"That frees the other {pounds(@left - typed)}."</p>
        }
      }
      if not @is_more_to_come { <EndsIncrease page={page}/> }
      <p class="muted">"This can't be undone. A paid bill's sources stay fixed."</p>

      // With no sources to wait for, a press is let through so that its refusal can say why.
      <FormButtons
        submit="Record the payment"
        is_waiting={@can_preview and @answer is none}
        on.cancel={on.close()}
      />
    </form>
  </FormDialog>
}

view GiftChoice(purchase_id: Text, edit chosen: Text?) {
  live answer = Server.bills.gifts_on_offer(purchase_id)
  live offered: List<Line> = @answer else []

  // Someone else may spend, correct or remove the gift once it's chosen, and it has to stay listed.
  var picked: Line? = none

  <div>
    <label>
      "Pay first from"
      <select
        name="first_gift"
        value={edit @chosen}
        on.change={@picked = @offered.first_where(it => it.id == @chosen)}
      >
        <option value="">"Let the book decide"</option>
        for gift in @offered {
          <option value={gift.id}>"{gift.title} ({pounds(gift.amount)})"</option>
        }
        if @picked is some(gift) and @offered.all(it => it.id != gift.id) {
          <option value={gift.id}>"{gift.title} (no longer on offer)"</option>
        }
      </select>
    </label>
  </div>
}
