// Amending, withdrawing and commenting on a purchase.
import calls
import ../../src/proposals { Withdrawal }
import ../../src/purchases { PurchasePage }
import ./fields { Field, FormButtons, FormDialog }

pub view PurchaseButtons(page: PurchasePage) {
  live decision = calls.deciding_on(Withdrawal { id: page.id, stage: page.stage })
  var is_withdrawing = false

  if page.may.has(:amend) {
    <a class="button" href="/purchases/{page.id}/amend">"Amend"</a>
  }
  if page.may.has(:withdraw) {
    <button on.click={@is_withdrawing = true}>"Withdraw"</button>
    if @is_withdrawing {
      <FormDialog title="Withdraw {page.proposal.title}?" on.close={@is_withdrawing = false}>
        <form on.submit={await Server.proposals.withdraw(@decision.seen, form)}>
          <p>
            if page.stage is :approved { "The money that's set aside for it is freed. " }
            "It stays in the book, and would have to be proposed again."
          </p>
          <Field label="Reason" name="reason" autocomplete="off" required autofocus/>
          <FormButtons submit="Withdraw it" on.cancel={@is_withdrawing = false}/>
        </form>
      </FormDialog>
    }
  }
}

pub view CommentForm(id: Text) {
  <form
    class="long"
    on.submit={
      await Server.proposals.comment(id, form)
      form.reset()
    }
  >
    <textarea
      name="remark"
      aria-label="Your comment"
      placeholder="Ask a question, or give your reasons"
      required
    ></textarea>
    <div><button>"Add comment"</button></div>
  </form>
}
