// The steps that scenes share. A scene starts on Monday 1 March 2027.
import calls { Edit, Seen }
import test_tabs { BrowserTab }
import time
import server/scenarios { TestClient }
import ../share/gift { Gift }
import ../share/money { Amount }
import ../share/proposal { Choice, Payment, Proposal, Repayment, Stage }
import ../share/scope { Purpose, Purposes, Scope }
import ../share/wording { Title }
import ./bills { Closing, Outlook, ShownBill }
import ./gift_records
import ./gifts
import ./increases
import ./people { joined }
import ./proposals { Withdrawal }
import ./purchases
import ./purposes
import ./refunds { ShownRefund }
import ./sources
import ./votes { Motion }

pub fn day(text: Str) -> time.Date { time.Date.parse(text) else panic("that's not a date") }

// Tess, who has added three purposes.
pub fn treasurer() -> TestClient {
  tess = joined("Tess", [:treasurer])
  for name in ["Roof", "Music", "Children"] { tess.send(Server.purposes.add(name)) }
  tess
}

// With no purposes, it's a gift for anything.
pub fn gift_of(
  title: Title,
  amount: Amount,
  allowed: List<Purpose>,
  on: Str = "2027-02-01",
) -> Gift {
  scope: Scope = if Purposes.of(allowed) is some(named) { :only(named) } else { :anything }
  Gift { title, amount, received_on: day(on), scope }
}

pub fn give(
  tess: TestClient,
  title: Title,
  amount: Amount,
  allowed: List<Purpose>,
  on: Str = "2027-02-01",
) -> Text {
  tess.send(Server.gift_records.record(gift_of(title, amount, allowed, on)))
}

pub fn id_of_gift(person: TestClient, title: Str) -> Text {
  person.send(Server.gifts.list()).first_where(it => it.title == title)?.id else panic("not listed")
}

pub fn correct_to(tess: TestClient, id: Text, gift: Gift) {
  was = tess.send(Server.gifts.one(id)).gift
  _ = tess.send(Server.gift_records.correct(id, Edit.of(was, gift)))
}

pub fn propose(
  trustee: TestClient,
  title: Title,
  cost: Amount,
  purpose: Purpose,
  beneficiaries: List<Text> = [],
) -> Text {
  trustee.send(Server.proposals.propose(Proposal { title, purpose, cost }, beneficiaries))
}

pub fn trustees() -> (TestClient, TestClient, TestClient) {
  (joined("Ann", [:trustee]), joined("Bo", [:trustee]), joined("Cy", [:trustee]))
}

// The purchase as this person would see it now.
pub fn motion(person: TestClient, id: Text) -> Seen<Motion> {
  Seen.of(Motion { id, proposal: person.send(Server.purchases.one(id)).proposal })
}

pub fn vote(trustee: TestClient, id: Text, choice: Choice = :in_favour) {
  trustee.send(Server.votes.cast(motion(trustee, id), choice))
}

// Two of the three trustees vote for it.
pub fn approved(
  first: TestClient,
  second: TestClient,
  title: Title,
  cost: Amount,
  purpose: Purpose,
) -> Text {
  id = propose(first, title, cost, purpose)
  vote(first, id)
  vote(second, id)
  expect stage_of(first, id) is :approved
  id
}

pub fn stage_of(person: TestClient, id: Text) -> Stage {
  person.send(Server.purchases.one(id)).stage
}

// Those of its last bill if it's paid, and otherwise what's set aside.
pub fn sources_of(person: TestClient, id: Text) -> Text {
  page = person.send(Server.purchases.one(id))
  sources.describe(
    if page.stage is :paid { page.bills[page.bills.size - 1].sources } else { page.sources }
  )
}

// It's none if the bill would be refused. `first` is the id of the gift that's chosen.
pub fn outlook_of(
  tess: TestClient,
  id: Text,
  payment: Payment,
  more: Bool = false,
  first: Text? = none,
) -> Outlook? {
  answer = tess.send(Server.bills.preview(id, payment.amount, payment.paid_on, more, first))
  if answer is :payable(outlook) { outlook } else { none }
}

// The bill as the treasurer's dialog would show it now.
pub fn bill(
  tess: TestClient,
  id: Text,
  payment: Payment,
  more: Bool = false,
  first: Text? = none,
) -> Seen<ShownBill> {
  paid_from = outlook_of(tess, id, payment, more, first)?.sources else []
  page = tess.send(Server.purchases.one(id))
  Seen.of(ShownBill {
    id,
    entries: page.entries,
    increased_by: page.increased_by,
    first_gift: first,
    paid_from,
  })
}

pub fn pay(
  tess: TestClient,
  id: Text,
  amount: Amount,
  on: Str = "2027-03-01",
  more: Bool = false,
  first: Text? = none,
) {
  payment = Payment { amount, paid_on: day(on) }
  tess.send(Server.bills.pay(bill(tess, id, payment, more, first), payment, more))
}

// Opens the payment dialog in a new tab. Whatever isn't given is left as the dialog has it.
pub fn open_bill(
  tess: TestClient,
  id: Text,
  amount: Str? = none,
  on: Str? = none,
  more: Bool = false,
) -> BrowserTab {
  tab = tess.open_tab("/purchases/{id}")
  tab.click("Mark as paid")
  if amount is some(typed) { tab.type("Amount paid", typed) }
  if on is some(date) { tab.type("Paid on", date) }
  if more { tab.click("More is to come") }
  tab
}

pub fn closing(person: TestClient, id: Text) -> Seen<Closing> {
  page = person.send(Server.purchases.one(id))
  Seen.of(Closing { id, entries: page.entries, increased_by: page.increased_by })
}

pub fn close(tess: TestClient, id: Text) {
  tess.send(Server.bills.close(closing(tess, id), "Done."))
}

// The withdrawal as its dialog would show it now. Keep one, and send it later, for a stale press.
pub fn withdrawal(person: TestClient, id: Text) -> Seen<Withdrawal> {
  page = person.send(Server.purchases.one(id))
  Seen.of(Withdrawal { id, stage: page.stage, increased_by: page.increased_by })
}

// This looks just before it presses, so it's never stale.
pub fn withdraw_as(person: TestClient, id: Text) {
  person.send(Server.proposals.withdraw(withdrawal(person, id), "No."))
}

// The refund as the treasurer's dialog would show it now. The first bill is number 0.
pub fn refunding(tess: TestClient, id: Text, number: Size, amount: Amount) -> Seen<ShownRefund> {
  shares = tess.send(Server.refunds.preview(id, number, amount)) else []
  entries = tess.send(Server.purchases.one(id)).entries
  Seen.of(ShownRefund { id, bill: number, entries, shares })
}

pub fn repayment(amount: Amount, on: Str) -> Repayment {
  Repayment { amount, refunded_on: day(on), reason: "Overcharged." }
}

pub fn refund(tess: TestClient, id: Text, number: Size, amount: Amount, on: Str) {
  tess.send(Server.refunds.record(refunding(tess, id, number, amount), repayment(amount, on)))
}

pub fn ask_more(trustee: TestClient, id: Text, amount: Amount, named: List<Text> = []) -> Text {
  trustee.send(Server.increases.propose(id, amount, "It's worse than we thought.", named))
}
