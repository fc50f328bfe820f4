// Where a trustee proposes an increase to a purchase, and sees as they type how it could be paid
// for.
import router
import ../../share/money { Amount, pounds }
import ../../share/wording { listing }
import ../../src/increases
import ../../src/proposals
import ../../src/purchases { PurchasePage }
import ./fields { FormButtons, MoneyField }
import ./funding { ForecastPanel }
import ./layout { Shell }
import ./proposal_form { Beneficiaries }

view NewIncrease(id: Text) at "/purchases/{id}/increase" in Shell {
  live page = await Server.purchases.one(id)
  live trustees = await Server.proposals.trustees()
  live named = (@page.ballot.seats + @page.increases.flat_map(it => it.ballot.seats)).filter(
    it => it.position is :benefits
  )
  var amount: Amount? = none

  <title>"Propose an increase"</title>
  <hgroup>
    <h1>"Propose an increase to {@page.title}"</h1>
    if @page.totals is some(totals) {
      <p>
        "{pounds(totals.approved)} is approved for {@page.proposal.purpose}, and {pounds(totals.left)} is left to pay."
      </p>
    }
  </hgroup>
  <div class="two-up">
    // allow(unchecked-edit): it adds a proposal, and its fields start empty.
    <form
      class="card"
      on.submit={
        added = await Server.increases.propose(id, form)
        router.replace("/purchases/{added}")
      }
    >
      <MoneyField label="How much more?" name="amount" value={edit @amount} autofocus/>
      <label>"Why is it needed?" <textarea name="reason" required></textarea></label>
      if not @named.is_empty() {
        <p class="named">
          "Already named as benefiting: {listing(Set.of(@named.map(it => it.name)).keys(), "and")}."
        </p>
      }
      <Beneficiaries
        trustees={@trustees.filter(it => @named.all(seat => seat.person_id != it.id))}
      />
      <FormButtons submit="Put it to the trustees" on.cancel={router.push("/purchases/{id}")}/>
    </form>
    <IncreasePreview purchase_id={id} amount={@amount}/>
  </div>
}

pub view IncreasePreview(purchase_id: Text, amount: Amount?) {
  <aside class="card stack" aria-live="polite">
    <h2>"Can we pay for it?"</h2>
    if amount is some(typed) {
      <Answer purchase_id={purchase_id} amount={typed}/>
    } else {
      <p class="muted">"Enter the amount, to see which gifts could pay."</p>
    }
  </aside>
}

view Answer(purchase_id: Text, amount: Amount) {
  live answer = Server.increases.preview(purchase_id, amount)

  match @answer {
    some(some(forecast)) => <ForecastPanel forecast={forecast}/>
    some(none) => <p class="muted">"This purchase can't be increased."</p>
    none => <p class="muted">"Working it out…"</p>
  }
}
