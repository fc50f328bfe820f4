// Amending, withdrawing, closing and commenting on a purchase.
import calls
import ../../share/money { pounds }
import ../../src/bills { Closing }
import ../../src/proposals { Withdrawal }
import ../../src/purchases { PurchasePage }
import ./entries { AlreadyRecorded, EndsIncrease, has_open_increase, NewIncrease }
import ./fields { Field, FormButtons, FormDialog }

pub view PurchaseButtons(page: PurchasePage) {
  var is_withdrawing = false

  // The dialog shows any increase that came before it was opened, so only a later one stops a
  // press.
  live decision = calls.deciding_on(Withdrawal {
    id: page.id,
    stage: page.stage,
    increased_by: if @is_withdrawing { page.increased_by } else { 0 },
  })

  if page.may.has(:amend) {
    <a class="button" href="/purchases/{page.id}/amend">"Amend"</a>
  }
  if page.may.has(:increase) and not has_open_increase(page) {
    <a class="button" href="/purchases/{page.id}/increase">"Propose an increase"</a>
  }
  if page.may.has(:close) { <CloseButton page={page}/> }
  if page.may.has(:withdraw) {
    <button on.click={@is_withdrawing = true}>"Withdraw"</button>
    if @is_withdrawing {
      <FormDialog title="Withdraw {page.title}?" on.close={@is_withdrawing = false}>
        <form on.submit={await Server.proposals.withdraw(@decision.seen, form)}>
          <NewIncrease page={page}/>
          <p>
            if page.stage is :approved {
              "The {pounds(page.sources.sum(it => it.amount))} that's set aside for it is freed. "
            }
            "It stays in the book, and would have to be proposed again."
          </p>
          <EndsIncrease page={page}/>
          <Field label="Reason" name="reason" autocomplete="off" required autofocus/>
          <FormButtons submit="Withdraw it" on.cancel={@is_withdrawing = false}/>
        </form>
      </FormDialog>
    }
  }
}

view CloseButton(page: PurchasePage) {
  var is_open = false

  <button on.click={@is_open = true}>"Close the purchase"</button>
  if @is_open { <CloseDialog page={page} on.close={@is_open = false}/> }
}

view CloseDialog(page: PurchasePage, on.close) {
  live decision = calls.deciding_on(Closing {
    id: page.id,
    entries: page.entries,
    increased_by: page.increased_by,
  })

  <FormDialog title="Close “{page.proposal.title}”?" on.close={on.close()}>
    <AlreadyRecorded bills={page.bills}/>
    <form on.submit={await Server.bills.close(@decision.seen, form)}>
      <NewIncrease page={page}/>
      <p>
        if not page.sources.is_empty() {
          "That frees the {pounds(page.sources.sum(it => it.amount))} that's left. "
        }
        "It becomes Paid, and takes no more bills. This can't be undone."
      </p>
      <EndsIncrease page={page}/>
      <Field label="Reason" name="reason" autocomplete="off" required autofocus/>
      <FormButtons submit="Close it" on.cancel={on.close()}/>
    </form>
  </FormDialog>
}

pub view CommentForm(id: Text) {
  <form
    class="long"
    on.submit={
      await Server.proposals.comment(id, form)
      form.reset()
    }
  >
    <textarea
      name="remark"
      aria-label="Your comment"
      placeholder="Ask a question, or give your reasons"
      required
    ></textarea>
    <div><button>"Add comment"</button></div>
  </form>
}
