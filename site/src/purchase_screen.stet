// One purchase: what it is, where its money comes from, and how it was decided.
import locale
import ../../share/money { pounds }
import ../../src/purchases { PurchasePage }
import ./funding { ForecastPanel, Sources }
import ./layout { Shell }
import ./minute_list { MinuteList }
import ./pay_dialog { PayButton }
import ./purchase_actions { CommentForm, PurchaseButtons }
import ./stage_badge { StageBadge }
import ./vote_card { VoteCard }

view PurchaseScreen(id: Text) at "/purchases/{id}" in Shell {
  live page = await Server.purchases.one(id)
  live proposal = @page.proposal

  <title>{@proposal.title}</title>
  <header>
    <hgroup>
      <h1>{@proposal.title}</h1>
      <p>
        <StageBadge stage={@page.stage}/>
        <strong class="cost">" {pounds(@proposal.cost)} for {@proposal.purpose}"</strong>
        ", proposed by {@page.proposer} on {locale.date(@page.proposed_on, :long)}"
      </p>
    </hgroup>
    <PurchaseButtons page={@page}/>
  </header>
  if not @proposal.reason.is_blank() {
    <blockquote class="written">{@proposal.reason}</blockquote>
  }
  <div class="two-up">
    <Money page={@page}/>
    <VoteCard page={@page}/>
  </div>
  <section>
    <h2>"History"</h2>
    <MinuteList entries={@page.history}/>
    if @page.may.has(:comment) { <CommentForm id={id}/> }
  </section>
}

view Money(page: PurchasePage) {
  <div class="card stack money">
    <h2>"The money"</h2>
    if page.forecast is some(forecast) {
      <ForecastPanel forecast={forecast}/>
      <small class="muted">"Nothing is set aside until it's approved."</small>
    } else if page.stage is :approved {
      <p>"This is set aside. Until the bill is paid, it may move to other gifts that allow it."</p>
      <Sources lines={page.sources}/>
      if page.may.has(:pay) { <PayButton page={page}/> }
    } else if page.bills.first() is some(bill) {
      payment = bill.payment
      <p>
        "{pounds(payment.amount)} was paid on {locale.date(payment.paid_on, :long)}"
        if not payment.reference.is_blank() { ", with the reference {payment.reference}" }
        ". Its sources are fixed."
      </p>
      <Sources lines={bill.sources}/>
    } else {
      <p class="muted">"No gift was used."</p>
    }
  </div>
}
