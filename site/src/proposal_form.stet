// The screens where a trustee proposes or amends a purchase, and sees as they type how it could be
// paid for.
import editing { Draft }
import router
import ../../share/money { Amount }
import ../../share/proposal { Proposal }
import ../../share/scope { Purpose }
import ../../src/proposals { Trustee }
import ../../src/purchases
import ../../src/purposes
import ./fields { Field, FormButtons, MoneyField }
import ./funding { ForecastPanel }
import ./increase_form { IncreasePreview }
import ./layout { Shell }

view NewPurchase() at "/purchases/new" in Shell {
  live names = await Server.purposes.names()
  live trustees = await Server.proposals.trustees()
  var draft = Draft<Proposal>.blank()

  <title>"Propose a purchase"</title>
  <h1>"Propose a purchase"</h1>
  <div class="two-up">
    <form
      class="card"
      edits={edit @draft}
      key={1}
      on.submit={
        id = await Server.proposals.propose(form)
        router.replace("/purchases/{id}")
      }
    >
      <ProposalFields proposal={edit @draft} purposes={@names}/>
      <Beneficiaries trustees={@trustees}/>
      <FormButtons submit="Put it to the trustees" on.cancel={router.push("/purchases")}/>
    </form>
    <Preview purpose={@draft.purpose.value()} cost={@draft.cost.value()}/>
  </div>
}

view AmendPurchase(id: Text) at "/purchases/{id}/amend" in Shell {
  live names = await Server.purposes.names()
  live page = await Server.purchases.one(id)
  var draft = Draft.of(@page.proposal)

  <title>"Amend a proposal"</title>
  <h1>"Amend a proposal"</h1>
  <div class="two-up">
    <form
      class="card"
      edits={edit @draft}
      key={id}
      on.submit={
        await Server.proposals.amend(id, form)
        router.replace("/purchases/{id}")
      }
    >
      if @page.increase_of is none {
        <ProposalFields proposal={edit @draft} purposes={@names}/>
      } else {
        <h2>{@page.title}</h2>
        <MoneyField label="How much more?" value={edit @draft.cost} autofocus/>
        <label>"Why is it needed?" <textarea value={edit @draft.reason} required></textarea></label>
      }
      <p class="muted">"Any change clears the votes that have been cast."</p>
      <FormButtons submit="Save" on.cancel={router.push("/purchases/{id}")}/>
    </form>
    if @page.increase_of is some(purchase_id) {
      <IncreasePreview purchase_id={purchase_id} amount={@draft.cost.value()}/>
    } else {
      <Preview purpose={@draft.purpose.value()} cost={@draft.cost.value()}/>
    }
  </div>
}

view ProposalFields(edit proposal: Draft<Proposal>, purposes: List<Purpose>) {
  <Field label="What would be bought?" value={edit @proposal.title} required autofocus/>
  <div class="columns pair">
    <div>
      <label>
        "Purpose"
        <select value={edit @proposal.purpose} required>
          <option value="">"Choose…"</option>
          for purpose in purposes { <option value={purpose}>{purpose}</option> }
        </select>
      </label>
      if purposes.is_empty() {
        <small class="muted">"Ask the treasurer to add a purpose first."</small>
      }
    </div>
    <MoneyField label="Cost" value={edit @proposal.cost}/>
  </div>
  <label>
    "Why is it needed?"
    <textarea
      value={edit @proposal.reason}
      placeholder="Who would supply it, and any other quotes"
    ></textarea>
  </label>
}

// A tick is either there or not, so no name can be half entered as the form is sent.
pub view Beneficiaries(trustees: List<Trustee>) {
  <fieldset>
    <legend>"Trustees who would benefit"</legend>
    <div class="choices">
      for trustee in trustees {
        <label>
          <input type="checkbox" name="beneficiaries" value={trustee.id}/>{trustee.name}
        </label>
      }
    </div>
    <small class="muted">
      "Tick any whose family or business would gain, including yourself. They can't vote on it."
    </small>
  </fieldset>
}

view Preview(purpose: Purpose?, cost: Amount?) {
  <aside class="card stack" aria-live="polite">
    <h2>"Can we pay for it?"</h2>
    if (purpose, cost) is (some(chosen), some(amount)) {
      <Answer purpose={chosen} cost={amount}/>
    } else {
      <p class="muted">"Choose a purpose and enter the cost, to see which gifts could pay."</p>
    }
  </aside>
}

view Answer(purpose: Purpose, cost: Amount) {
  live answer = Server.proposals.preview(purpose, cost)

  if @answer is some(forecast) {
    <ForecastPanel forecast={forecast}/>
  } else {
    <p class="muted">"Working it out…"</p>
  }
}
