// Amending, withdrawing, closing and commenting on a purchase.
import calls
import ../../share/money { pounds }
import ../../src/bills { Closing }
import ../../src/proposals { Withdrawal }
import ../../src/purchases { PurchasePage }
import ./entries { AlreadyRecorded, left_to_pay }
import ./fields { Field, FormButtons, FormDialog }
import ./increase_notices { EndsIncrease, has_open_increase, JustIncreased }

pub view PurchaseButtons(page: PurchasePage) {
  if page.may.has(:amend) {
    <a class="button" href="/purchases/{page.id}/amend">"Amend"</a>
  }
  if page.may.has(:increase) and not has_open_increase(page) {
    <a class="button" href="/purchases/{page.id}/increase">"Propose an increase"</a>
  }
  if page.may.has(:close) { <CloseButton page={page}/> }
  if page.may.has(:withdraw) { <WithdrawButton page={page}/> }
}

// Someone who meant to withdraw a proposal is asked again if it's approved, even before they open
// the dialog. So that's drawn while it's shut too, and its decision sees every change. An increase
// from while it was shut is in the figures that it opens with, so it then starts afresh.
view WithdrawButton(page: PurchasePage) {
  var is_open = false
  var increased_when_shut = page.increased_by
  var fresh_starts = 0

  fn open() {
    if page.increased_by != @increased_when_shut { @fresh_starts += 1 }
    @is_open = true
  }

  fn shut() {
    @increased_when_shut = page.increased_by
    @is_open = false
  }

  <button on.click={open()}>"Withdraw"</button>
  <WithdrawDialog key={@fresh_starts} page={page} is_open={@is_open} on.close={shut()}/>
}

view WithdrawDialog(page: PurchasePage, is_open: Bool, on.close) {
  live decision = calls.deciding_on(Withdrawal {
    id: page.id,
    stage: page.stage,
    increased_by: page.increased_by,
  })

  if is_open {
    <FormDialog title="Withdraw {page.title}?" on.close={on.close()}>
      <form on.submit={await Server.proposals.withdraw(@decision.seen, form)}>
        <JustIncreased page={page}/>
        <p>
          if page.stage is :approved {
            "The {pounds(left_to_pay(page))} that's set aside for it is freed. "
          }
          "It stays in the book, and would have to be proposed again."
        </p>
        <EndsIncrease page={page}/>
        <Field label="Reason" name="reason" autocomplete="off" required autofocus/>
        <FormButtons submit="Withdraw it" on.cancel={on.close()}/>
      </form>
    </FormDialog>
  }
}

view CloseButton(page: PurchasePage) {
  var is_open = false

  <button on.click={@is_open = true}>"Close the purchase"</button>
  if @is_open { <CloseDialog page={page} on.close={@is_open = false}/> }
}

view CloseDialog(page: PurchasePage, on.close) {
  live decision = calls.deciding_on(Closing {
    id: page.id,
    entries: page.entries,
    increased_by: page.increased_by,
  })

  <FormDialog title="Close “{page.proposal.title}”?" on.close={on.close()}>
    <AlreadyRecorded bills={page.bills}/>
    <form on.submit={await Server.bills.close(@decision.seen, form)}>
      <JustIncreased page={page}/>
      <p>
        if left_to_pay(page) > 0 { "That frees the {pounds(left_to_pay(page))} that's left. " }
        "It becomes Paid, and takes no more bills. This can't be undone."
      </p>
      <EndsIncrease page={page}/>
      <Field label="Reason" name="reason" autocomplete="off" required autofocus/>
      <FormButtons submit="Close it" on.cancel={on.close()}/>
    </form>
  </FormDialog>
}

pub view CommentForm(id: Text) {
  <form
    class="long"
    on.submit={
      await Server.proposals.comment(id, form)
      form.reset()
    }
  >
    <textarea
      name="remark"
      aria-label="Your comment"
      placeholder="Ask a question, or give your reasons"
      required
    ></textarea>
    <div><button>"Add comment"</button></div>
  </form>
}
