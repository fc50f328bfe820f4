// One purchase: what it is, where its money comes from, and how it was decided.
import locale
import ../../share/money { pounds }
import ../../src/purchases { PurchasePage, Totals }
import ./bill_entry { BillEntry }
import ./funding { ForecastPanel, Sources }
import ./layout { Shell }
import ./minute_list { MinuteList }
import ./pay_dialog { PayButton }
import ./purchase_actions { CommentForm, PurchaseButtons }
import ./stage_badge { StageBadge }
import ./vote_card { IncreaseCard, VoteCard }

view PurchaseScreen(id: Text) at "/purchases/{id}" in Shell {
  live page = await Server.purchases.one(id)
  live proposal = @page.proposal

  <title>{@page.title}</title>
  <header>
    <hgroup>
      <h1>{@page.title}</h1>
      <p>
        <StageBadge stage={@page.stage}/>
        <strong class="cost">" {pounds(@proposal.cost)} for {@proposal.purpose}"</strong>
        ", proposed by {@page.proposer} on {locale.date(@page.proposed_on, :long)}"
      </p>
    </hgroup>
    <PurchaseButtons page={@page}/>
  </header>
  if not @proposal.reason.is_blank() {
    <blockquote class="written">{@proposal.reason}</blockquote>
  }
  if @page.totals is some(totals) { <TotalFigures totals={totals}/> }
  <div class="two-up">
    <Money page={@page}/>
    <div class="stack">
      <VoteCard page={@page}/>
      for increase in @page.increases { <IncreaseCard increase={increase}/> }
    </div>
  </div>
  <section>
    <h2>"History"</h2>
    <MinuteList entries={@page.history}/>
    if @page.may.has(:comment) { <CommentForm id={id}/> }
  </section>
}

view Money(page: PurchasePage) {
  <div class="card stack money">
    <h2>"The money"</h2>
    if page.forecast is some(forecast) {
      <ForecastPanel forecast={forecast}/>
      <small class="muted">"Nothing is set aside until it's approved."</small>
    } else if page.stage.is_payable() {
      <SetAside page={page}/>
    } else if page.stage is :granted {
      <p>"This was added to what's left to pay of its purchase."</p>
    } else if page.bills.is_empty() {
      <p class="muted">"No gift was used."</p>
    }
    if page.increase_of is some(purchase_id) {
      <a href="/purchases/{purchase_id}">"See the purchase, {page.proposal.title}"</a>
    }
    for number, bill in page.bills key number {
      <BillEntry page={page} number={number} bill={bill}/>
    }
  </div>
}

view SetAside(page: PurchasePage) {
  if page.sources.is_empty() {
    <p>"Nothing is left to pay. A further bill would need an increase."</p>
  } else {
    <p>"This is set aside. Until it's paid, it may move to other gifts that allow it."</p>
    <Sources lines={page.sources}/>
    if page.may.has(:pay) { <PayButton page={page}/> }
  }
}

view TotalFigures(totals: Totals) {
  <dl class="stats">
    <div><dt>"Approved"</dt><dd>{pounds(totals.approved)}</dd></div>
    <div><dt>"Paid"</dt><dd>{pounds(totals.paid)}</dd></div>
    <div><dt>"Refunded"</dt><dd>{pounds(totals.refunded)}</dd></div>
    <div><dt>"Left to pay"</dt><dd>{pounds(totals.left)}</dd></div>
  </dl>
}
