// Plays histories against the real server, beside the plain model in model.tests.
import calls { Edit, Seen }
import time
import server/scenarios { TestClient, wait }
import ../share/gift { Gift }
import ../share/money { Amount }
import ../share/proposal { Choice, Payment, Stage }
import ./account { signed_in }
import ./bills
import ./forecast { Cover, Forecast, Line, Shortage }
import ./gift_records { ShownGift }
import ./gifts
import ./increases
import ./main { play }
import ./model {
  allows, drawn, Entry, is_in, refunds_of, shares_of_refund, taken, Mask, Model, ModelGift,
  ModelPurchase, Which, Who,
}
import ./overview
import ./people { id_of, joined }
import ./purchases { BillLine }
import ./purposes
import ./refunds
import ./scenes {
  bill, close, day, gift_of, motion, outlook_of, propose, refunding, repayment, treasurer,
  withdraw_as,
}
import ./statement
import ./votes

const names: List<Purpose> = ["Children", "Music", "Roof"]

// A pick chooses among the rows that an event could apply to. One of a date counts back from today.
type Small = Int where 1 <= it <= 9
type Pick = Int where 0 <= it < 6

// All that can happen in a history. Add a new event under its subject, and the compiler then asks
// for its `weights` and for what `apply` does with it.
type Event =
  // Gifts
  | give(Small, Mask)
  | correct(Pick, Small, Mask)
  | redate(Pick)  // The gift is said to have come today.
  | repurpose(Pick, Mask)
  | remove(Pick)

  // Proposals and votes
  | propose(Small, Which)
  | buy(Small, Which)  // It's proposed, and the trustees vote for it.
  | ask_more(Pick, Small)
  | raise(Pick, Small)  // An increase is proposed, and the trustees vote for it.
  | vote(Pick, Who, Choice)
  | confirm(Pick, Who)
  | name_beneficiary(Pick, Who)
  | appoint_or_dismiss(Who)

  // Bills, each of which is `Run.enter_bill` on some terms
  | pay(Pick, Small)
  | pay_deposit(Pick, Small)
  | pay_late(Pick, Small)
  | pay_dated(Pick, Small, date: Pick, more: Bool)
  | pay_from(gift: Pick, Pick, Small, date: Pick, more: Bool)

  // Refunds and endings
  | refund(Pick, bill: Pick, Small, date: Pick)
  | close(Pick)
  | withdraw(Pick)

  // Time
  | wait_a_day
  | wait_half_a_year

// How often each is generated, from 0 to 8: first as an AnyEvent, and then as a BillingEvent.
table weights(event: Event) -> (Int, Int) {
  :give(..) or :correct(..) or :redate(_) or :repurpose(..) or :remove(_) => (8, 0)
  :propose(..) or :buy(..) or :vote(..) or :confirm(..) => (8, 0)
  :name_beneficiary(..) or :appoint_or_dismiss(_)     => (8, 0)
  :ask_more(..) or :raise(..)                         => (1, 8)
  :pay(..) or :pay_late(..)                           => (8, 0)
  :pay_deposit(..) or :pay_dated(..) or :pay_from(..) => (1, 8)
  :refund(..) or :close(_)                            => (1, 8)
  :withdraw(_)                                        => (8, 0)
  :wait_a_day                                         => (1, 8)
  :wait_half_a_year                                   => (8, 0)
}

// Stet draws a variant's cases about evenly, so an event is kept if its die falls below its weight.
// A BillingEvent is for a history that dwells on a few purchases once they're approved.
type Die = d0 | d1 | d2 | d3 | d4 | d5 | d6 | d7
type AnyEvent { event: Event, die: Die } where Int(die) < weights(event).0
type BillingEvent { event: Event, die: Die } where Int(die) < weights(event).1

// How a bill is entered. As they stand, it's the last, it's dated today, and the book picks its
// gifts.
type Terms {
  date: Pick? = 0,  // With none, it's the day that its purchase was approved.
  more: Bool = false,
  gift: Pick? = none,         // It may not be on offer.
  may_overrun: Bool = false,  // Otherwise it's cut to what's left to pay.
}

// `members` and `ids` go by Who.
type Run {
  model: Model,
  tess: TestClient,
  members: List<TestClient>,
  ids: List<Text>,
  covers: Map<Text, Cover> = Map(),  // by purchase, as they were last forecast
}

fn money(count: Small) -> Amount { Pounds.units(count * 101) }

fn details(gift: ModelGift) -> Gift {
  named = [0, 1, 2].filter(it => gift.mask != 0 and allows(gift.mask, it))
  gift_of("Gift", gift.amount, named.map(it => names[it]), on: "{gift.received_on}")
}

// Returns the model as it ends up.
fn play_history(events: [Event]) -> Model {
  (tess, trustees) = (treasurer(), Who.all.filter(it => it is not :di))
  members = Who.all.map(who => joined(who.name, if trustees.has(who) { [:trustee] } else { [] }))
  var run = Run {
    model: Model { today: day("2027-03-01"), days: [day("2027-03-01")], trustees },
    tess,
    members,
    ids: Who.all.map(it => id_of(it.name)),
  }

  for event in events {
    run.apply(event)
    run.compare()
  }

  run.model
}

// ## Events

const payable: List<Stage> = [:approved, :part_paid]

// An event does nothing if there's no row that it could apply to.
fn Run.apply(edit self, event: Event) {
  match event {
    :give(count, mask) =>
      @give(ModelGift { id: "", amount: money(count), mask, received_on: @model.today })
    :correct(pick, count, mask) => if pick < @model.gifts.size {
      @correct(pick, ModelGift { ..@model.gifts[pick], amount: money(count), mask })
    }
    :redate(pick) => if pick < @model.gifts.size {
      @correct(pick, ModelGift { ..@model.gifts[pick], received_on: @model.today })
    }
    :repurpose(pick, mask) => if pick < @model.gifts.size {
      @correct(pick, ModelGift { ..@model.gifts[pick], mask })
    }
    :remove(pick) => if pick < @model.gifts.size { @remove(pick) }

    :propose(count, which) => _ = @propose(money(count), which)
    :buy(count, which) => if @propose(money(count), which) is some(at) { @vote_through(at) }
    :ask_more(pick, count) => if @find(pick, payable) is some(at) {
      _ = @ask_more(at, money(count))
    }
    :raise(pick, count) => if @find(pick, payable) is some(at)
        and @ask_more(at, money(count)) is some(added) {
      @vote_through(added)
    }
    :vote(pick, who, choice) => if @find(pick, [:open]) is some(at) { @vote(at, who, choice) }
    :confirm(pick, who) => if @find(pick, [:open]) is some(at) { @confirm(at, who) }
    :name_beneficiary(pick, who) => if @find(pick, [:open]) is some(at) {
      @name_beneficiary(at, who)
    }
    :appoint_or_dismiss(who) => @appoint_or_dismiss(who)

    :pay(pick, count) => @enter_bill(pick, count, Terms {})
    :pay_deposit(pick, count) => @enter_bill(pick, count, Terms { more: true })
    :pay_late(pick, count) => @enter_bill(pick, count, Terms { date: none })
    :pay_dated(pick, count, date, more) =>
      @enter_bill(pick, count, Terms { date, more, may_overrun: true })
    :pay_from(gift, pick, count, date, more) => @enter_bill(pick, count, Terms { date, more, gift })

    :refund(pick, number, count, date) => if @find(pick, [:part_paid, :paid]) is some(at) {
      @refund(at, number % @model.purchases[at].bills.size, money(count), date)
    }
    :close(pick) => if @find(pick, [:part_paid]) is some(at) { @close(at) }
    :withdraw(pick) => if @find(pick, [:approved, :open]) is some(at) { @withdraw(at) }

    :wait_a_day => @wait_days(1)
    // The first ends on 1 September, as a statement's year starts.
    :wait_half_a_year => @wait_days(184)
  }
}

fn Run.date_since(self, first: time.Date, pick: Pick) -> time.Date {
  days = @model.days.filter(it => it >= first)
  days[pick % days.size]
}

fn Run.vote_through(edit self, at: Int) {
  @compare()
  for who in copy @model.trustees { @vote(at, who, :in_favour) }
}

fn Run.find(self, pick: Pick, stages: [Stage]) -> Int? {
  places = List
    .filled_by(@model.purchases.size, at => at)
    .filter(at => stages.has(@model.purchases[at].stage))
  if places.is_empty() { none } else { places[pick % places.size] }
}

fn Run.give(edit self, gift: ModelGift) {
  @model.gifts.push(ModelGift { ..gift, id: @tess.send(Server.gift_records.record(details(gift))) })
}

fn Run.correct(edit self, at: Int, gift: ModelGift) {
  var wanted = copy @model
  wanted.gifts[at] = gift
  change = Edit.of(details(@model.gifts[at]), details(gift))
  @change_gifts(wanted, @tess.post_call(Server.gift_records.correct(gift.id, change)).status())
}

fn Run.remove(edit self, at: Int) {
  var wanted = copy @model
  gift = wanted.gifts.remove(at)
  seen = Seen.of(ShownGift { id: gift.id, gift: details(gift) })
  @change_gifts(wanted, @tess.post_call(Server.gift_records.remove(seen)).status())
}

fn Run.change_gifts(edit self, wanted: Model, status: Int) {
  expect status == if wanted.is_sound() { 200 } else { 400 }
  if wanted.is_sound() { @model = wanted }
}

// Returns its place among the purchases, unless there's no trustee to propose it.
fn Run.propose(edit self, cost: Amount, which: Which) -> Int? {
  id = propose(@members[Int(try @model.trustees.first())], "Purchase", cost, names[which])
  @model.purchases.push(ModelPurchase { id, cost, which })
  @model.purchases.size - 1
}

// Returns its place among the purchases, unless it's refused or there's no trustee to propose it.
fn Run.ask_more(edit self, at: Int, cost: Amount) -> Int? {
  (purchase, trustee) = (copy @model.purchases[at], @members[Int(try @model.trustees.first())])
  earlier = @model.increases(purchase.id)
  asking = Server.increases.propose(purchase.id, cost, "More.", [])
  if earlier.any(it => it.stage is :open) {
    expect trustee.post_call(asking).status() == 400
    return none
  }

  @model.purchases.push(ModelPurchase {
    id: trustee.send(asking),
    cost,
    which: purchase.which,
    named: purchase.named + earlier.flat_map(it => it.named),
    increase_of: purchase.id,
  })

  @model.purchases.size - 1
}

fn Run.may_vote(self, at: Int, who: Who) -> Bool {
  @model.purchases[at].stage is :open and @model.voters(@model.purchases[at]).has(who)
}

fn Run.vote(edit self, at: Int, who: Who, choice: Choice) {
  seen = motion(@tess, @model.purchases[at].id)
  status = @members[Int(who)].post_call(Server.votes.cast(seen, choice)).status()
  expect status == if @may_vote(at, who) { 200 } else { 403 }
  if not @may_vote(at, who) { return }
  @model.purchases[at].votes.retain(it => it.0 != who)
  @model.purchases[at].votes.push((who, choice))
  @decide(at)
}

fn Run.confirm(edit self, at: Int, who: Who) {
  purchase = copy @model.purchases[at]
  status = @members[Int(who)].post_call(Server.votes.confirm(motion(@tess, purchase.id))).status()
  if not @may_vote(at, who) {
    expect status == 403
  } else {
    expect status == if @model.outcome(purchase) is :open { 400 } else { 200 }
    @decide(at)
  }
}

fn Run.decide(edit self, at: Int) {
  purchase = copy @model.purchases[at]
  stage = @model.outcome(purchase)
  if stage is :open { return }
  @model.purchases[at] = ModelPurchase {
    ..purchase,
    stage,
    decided_by: @model.voters(purchase),
    decided_on: @model.today,
  }

  if stage is :declined { return }

  // The approval does just what the trustees were told that it would.
  cover = @covers.get(purchase.id) else panic("it was forecast to be short")
  for it in @model.following(purchase.increase_of else purchase.id, cover) {
    expect amounts(@tess.send(Server.purchases.one(it.id)).sources) == amounts(it.sources)
  }
}

fn Run.name_beneficiary(edit self, at: Int, who: Who) {
  naming = Server.votes.name_beneficiary(@model.purchases[at].id, @ids[Int(who)])
  expect @tess.post_call(naming).status() == if @may_vote(at, who) { 200 } else { 400 }
  if @may_vote(at, who) { @model.purchases[at].named.push(who) }
}

fn Run.appoint_or_dismiss(edit self, who: Who) {
  is_held = not @model.trustees.has(who)
  signed_in("admin").send(Server.people.set_office(@ids[Int(who)], :trustee, is_held))
  if is_held { @model.trustees.push(who) } else { @model.trustees.retain(it => it != who) }
}

fn Run.enter_bill(edit self, pick: Pick, count: Small, terms: Terms) {
  at = @find(pick, payable) else return
  if terms.gift is not none and @model.gifts.is_empty() { return }
  approved_on = @model.purchases[at].decided_on else panic("it's approved")
  paid_on = if terms.date is some(date) { @date_since(approved_on, date) } else { approved_on }
  amount = if terms.may_overrun { money(count) } else { @up_to_due(at, count) }
  chosen = terms.gift.map(it => copy @model.gifts[it % @model.gifts.size])
  @pay(at, amount, paid_on, terms.more, chosen)
}

// With nothing left to pay it's a penny, which has to be refused.
fn Run.up_to_due(self, at: Int, count: Small) -> Amount {
  Amount.of(min(money(count), @model.due(@model.purchases[at]))) else 0.01
}

fn Run.pay(edit self, at: Int, amount: Amount, paid_on: time.Date, more: Bool, chosen: ModelGift?) {
  (before, unpaid) = (copy @model, copy @model.purchases[at])
  expect @tess.send(Server.bills.gifts_on_offer(unpaid.id)).map(it => (it.id, it.amount))
    == before.on_offer(unpaid.which).map(it => (it.id, before.left(it)))

  payment = Payment { amount, paid_on }
  preview = outlook_of(@tess, unpaid.id, payment, more, chosen?.id)
  if chosen is some(gift) {
    expect preview?.sources == before.paid_first_from(gift, unpaid, amount, paid_on, more)
  } else {
    expect (preview is not none) == before.can_pay(unpaid, amount, paid_on, more)
  }

  paying = Server.bills.pay(bill(@tess, unpaid.id, payment, more, chosen?.id), payment, more)
  expect @tess.post_call(paying).status() == if preview is none { 400 } else { 200 }
  outlook = preview else return

  @model.purchases[at].bills.push(Entry { amount, on: paid_on, lines: outlook.sources })
  if more { @model.purchases[at].stage = :part_paid } else { @finish(at, :paid) }
  expect amounts(outlook.squeezed) == before.squeezed_by(@model)
  still = @model.finishable_on(paid_on)
  expect amounts(outlook.crowded_out)
    == before.finishable_on(paid_on).filter(it => it.0 != unpaid.id and not still.has(it))

  // Left to the book, it's paid with what was set aside, unless some of that came after its date.
  if chosen is none
      and before.gifts.all(
        gift => drawn([unpaid], gift) <= before.could_give(gift, unpaid.which, paid_on)
      ) {
    expect outlook.sources.all(
      used => unpaid.sources.any(it => it.id == used.id and used.amount <= it.amount)
    )
  }
}

fn Run.refund(edit self, at: Int, number: Size, amount: Amount, date: Pick) {
  (id, paid) = (copy @model.purchases[at].id, copy @model.purchases[at].bills[number])
  (on, shares) = (@date_since(paid.on, date), shares_of_refund(paid, amount))
  expect @tess.send(Server.refunds.preview(id, number, amount)) == shares
  recording =
    Server.refunds.record(refunding(@tess, id, number, amount), repayment(amount, on: "{on}"))
  expect @tess.post_call(recording).status() == if shares is none { 400 } else { 200 }
  if shares is some(lines) {
    @model.purchases[at].bills[number].refunds.push(Entry { amount, on, lines })
  }
}

fn Run.close(edit self, at: Int) {
  close(@tess, @model.purchases[at].id)
  @finish(at, :paid)
}

fn Run.withdraw(edit self, at: Int) {
  withdraw_as(@tess, @model.purchases[at].id)
  @finish(at, :withdrawn)
}

// It holds no money from now on, and any open increase of it is withdrawn.
fn Run.finish(edit self, at: Int, stage: Stage) {
  purchase = copy @model.purchases[at]
  @model.purchases[at] = ModelPurchase {
    ..purchase,
    stage,
    sources: [],
    decided_by: @model.voters(purchase),
  }

  open = @model.purchases.find_where(it => it.increase_of == purchase.id and it.stage is :open)
  if open is some(increase) { @finish(increase, :withdrawn) }
}

fn Run.wait_days(edit self, count: Int) {
  wait(24h * count)
  @model.today = @model.today.plus_days(count) else panic("that's in the calendar")
  @model.days.insert(0, @model.today)
  (@tess, @members) = (signed_in("tess"), Who.all.map(who => signed_in(who.name)))
}

// ## What a member is shown

fn Run.compare(edit self) {
  var forecasts = List<(ModelPurchase, Forecast)>()
  for at, purchase in copy @model.purchases {
    page = @tess.send(Server.purchases.one(purchase.id))
    expect page.stage == purchase.stage
    expect page.ballot.tally.voters == @model.voters(purchase).size
    expect page.ballot.tally.in_favour == @model.count(purchase, :in_favour)
    expect page.ballot.tally.against == @model.count(purchase, :against)

    // Only what's left to pay may move.
    if purchase.stage is :approved | :part_paid { @model.purchases[at].sources = page.sources }
    expect page.sources == @model.purchases[at].sources
    expect page.bills.map(it => entry_of(it)) == purchase.bills
    if page.totals is some(totals) {
      expect [totals.approved, totals.paid, totals.refunded, totals.left] == [
        @model.approved(purchase, by: @model.today),
        purchase.bills.sum(it => it.amount),
        refunds_of(purchase.bills).sum(it => it.amount),
        @model.due(purchase),
      ]
    }

    expect (page.forecast is none) == (purchase.stage is not :open)
    if page.forecast is some(forecast) { forecasts.push((purchase, forecast)) }
  }

  @compare_gifts()
  @compare_lists()
  @compare_statements()
  @covers.clear()
  for (wanted, forecast) in forecasts {
    match forecast {
      :short(shortage) => @compare_shortage(wanted, shortage)
      :covered(cover) => {
        @compare_cover(wanted, cover)
        @covers[wanted.id] = cover
      }
    }
  }
}

fn entry_of(shown: BillLine) -> Entry {
  refunds = shown.refunds.map(it => Entry {
    amount: it.repayment.amount,
    on: it.repayment.refunded_on,
    lines: it.shares,
  })

  Entry { amount: shown.payment.amount, on: shown.payment.paid_on, lines: shown.sources, refunds }
}

fn Run.compare_lists(self) {
  shortfalls = @model.at(:open).map(it => (it.id, @model.short_by(it)))
  expect @tess.send(Server.overview.get()).votes.map(it => (it.id, it.short_by)) == shortfalls
  expect @tess.send(Server.purchases.list())
      .reversed()
      .filter(it => it.short_by != 0)
      .map(it => (it.id, it.short_by))
    == shortfalls.filter(it => it.1 != 0)
}

fn Run.compare_statements(self) {
  days = [@model.today]
    + @model.gifts.map(it => it.received_on)
    + (@model.bills() + refunds_of(@model.bills())).map(it => it.on)
  years = List.filled_by(20, n => 2045 - n).filter(year => days.any(it => is_in(it, year)))
  expect @tess.send(Server.statement.for_year(none)).year == years[0]
  for year in years {
    shown = @tess.send(Server.statement.for_year(year))
    bills = @model.entries_in(year, it => it.bills).sorted_by(it => it.1.on)
    returns = @model.entries_in(year, it => refunds_of(it.bills)).sorted_by(it => it.1.on)
    expect shown.years == years
    expect shown.gifts.all(it => it.brought_forward >= 0 and it.carried_forward >= 0)
    expect shown.bills.map(it => (it.purchase_id, it.paid_on, it.amount))
      == bills.map(it => (it.0, it.1.on, it.1.amount))
    expect shown.refunds.map(it => (it.purchase_id, it.refunded_on, it.amount))
      == returns.map(it => (it.0, it.1.on, it.1.amount))

    lines = @model.gifts.map(gift => {
      received: Pounds = if is_in(gift.received_on, year) { gift.amount } else { 0 }
      (spent, refunded) = (taken(bills.map(it => it.1), gift), taken(returns.map(it => it.1), gift))
      (
        gift.id,
        [@model.opening(gift, year), received, spent, refunded, @model.opening(gift, year + 1)],
      )
    })

    expect shown.gifts.map(
      it => (it.id, [it.brought_forward, it.received, it.spent, it.refunded, it.carried_forward])
    ) == lines.filter(line => line.1.any(it => it != 0))
  }
}

fn Run.compare_shortage(self, wanted: ModelPurchase, shortage: Shortage) {
  expect shortage.short_by == @model.short_by(wanted) and shortage.short_by > 0

  // It lists every gift that could pay for the purposes that it names, and all that's approved for
  // them.
  tight = [0, 1, 2].filter(it => shortage.purposes.has(names[it]))
  gifts =
    @model.gifts.filter(gift => @model.left(gift) > 0 and tight.any(it => allows(gift.mask, it)))
  rivals = @model.unpaid().filter(it => tight.has(it.which) and @model.due(it) > 0)
  expect tight.has(wanted.which) and tight.size == shortage.purposes.size
  expect amounts(shortage.gifts) == gifts.map(it => (it.id, @model.left(it)))
  expect amounts(shortage.rivals) == rivals.map(it => (it.id, @model.due(it)))

  // The page calls this the most that it could cost.
  expect shortage.gifts.sum(it => it.amount) - shortage.rivals.sum(it => it.amount)
    == @model.room_for(wanted.which)
}

fn Run.compare_cover(self, wanted: ModelPurchase, cover: Cover) {
  expect @model.short_by(wanted) == 0
  var after = copy @model
  for edit it in after.purchases {
    if it.id != wanted.id { continue }
    (it.stage, it.decided_on) =
      (if it.increase_of is none { :approved } else { :granted }, @model.today)
  }

  expect after.covers(after.following(wanted.increase_of else wanted.id, cover))
  expect amounts(cover.squeezed) == @model.squeezed_by(after)

  // Each move is of an unpaid purchase, and from some gifts to others.
  for move in cover.moves {
    expect @model.unpaid().any(it => it.id == move.purchase_id)
    expect not move.from.is_empty() and move.from.all(from => move.to.all(it => it.id != from.id))
  }
}

// In the order of their ids, which is the order in which they were made.
fn amounts(lines: [Line]) -> List<(Text, Pounds)> { lines.map(it => (it.id, it.amount)).sorted() }

fn Run.compare_gifts(self) {
  unpaid = @model.unpaid()
  expect @model.do_bills_stand() and @model.covers(unpaid)
  expect @model.gifts.filter(it => it.mask == 0).sum(it => drawn(unpaid, it))
    == @model.needs_of_general_funds()
  expect @tess.send(Server.gifts.list()).reversed().map(it => (it.id, it.free))
    == @model.gifts.map(it => (it.id, @model.left(it) - drawn(unpaid, it)))
  expect @tess.send(Server.purposes.summaries()).map(it => it.available)
    == [0, 1, 2].map(it => @model.room_for(it))
  for gift in @model.gifts {
    expect @tess.send(Server.gifts.one(gift.id)).balance.spent == gift.amount - @model.left(gift)
  }
}

// ## Histories

with scenarios

test "whatever happens, gifts keep their limits, paid bills stay put, and what fits is approved" (
  first_gifts: [(Small, Mask); 3],
  first_buys: [(Small, Which); 3],
  events: [AnyEvent; 20],
) {
  set_time_limit(5m)
  opening =
    first_gifts.map(it => Event.give(it.0, it.1)) + first_buys.map(it => Event.buy(it.0, it.1))
  play(() => { _ = play_history(opening + events.map(it => it.event)) })
}

// A generated history seldom lines up as many events as these need.
test "a vote waits for money, and is decided by those who may vote when it comes" {
  play(() => {
    model = play_history([
      :buy(5, 2), :buy(5, 1), :buy(1, 0),
      :confirm(0, :ann),
      :give(5, 0),
      :confirm(0, :di),
      :confirm(0, :ann),
      :confirm(0, :ann),
      :remove(0),
      :give(6, 4),
      :give(1, 1),
      :appoint_or_dismiss(:di), :appoint_or_dismiss(:bo), :name_beneficiary(0, :cy),
      :confirm(0, :ann),
      :vote(0, :di, :against),
      :remove(0),
      :confirm(0, :di),
      :appoint_or_dismiss(:ann),
    ])
    expect model.purchases.map(it => it.stage) == [:approved, :declined, :approved]
    expect model.gifts.map(it => it.mask) == [4, 1]
  })
}

test "a vote that's lost once there are fewer voters is confirmed without the money" {
  play(() => {
    model = play_history([
      :propose(5, 2), :vote(0, :ann, :against), :appoint_or_dismiss(:cy), :confirm(0, :bo),
    ])
    expect model.purchases.map(it => it.stage) == [:declined]
  })
}

test "an unpaid purchase leaves general funds when a withdrawal or a smaller bill frees a gift" {
  play(() => {
    freeing: Event = each(:withdraw(0), :pay(0, 1))
    model = play_history([:give(5, 4), :give(9, 0), :buy(5, 2), :buy(3, 2), freeing])
    expect model.purchases[1].sources.map(it => it.id) == [model.gifts[0].id]
  })
}

// The first gift is for Children or Music, and the second for Music or Roof.
test "a forecast moves an unpaid purchase, squeezes a proposal, and explains a shortage" {
  play(() => {
    model = play_history([
      :give(6, 3), :give(4, 6),
      :buy(5, 1),
      :propose(4, 0), :propose(3, 2), :propose(6, 0), :propose(1, 0),
      :vote(0, :ann, :in_favour), :vote(0, :bo, :in_favour),
      :pay(0, 5),
    ])
    expect model.purchases.map(it => it.stage) == [:paid, :approved, :open, :open, :open]
    expect model.purchases[0].bills[0].lines.map(it => it.amount) == [2.02, 3.03]
  })
}

test "a bill that's marked two years late takes nothing from a gift that came since" {
  play(() => {
    model = play_history([
      :give(9, 0), :buy(5, 2), :buy(2, 1),
      :wait_half_a_year, :pay(1, 2), :wait_half_a_year, :wait_half_a_year,
      :give(3, 4), :pay_late(0, 4),
    ])
    expect [2026, 2027, 2028, 2029].map(year => model.opening(model.gifts[1], year))
      == [0, 0, 0, 3.03]
  })
}

test "whatever has happened since its date, a bill is paid just if the gifts of that day allow" (
  gifts: [(Small, Mask); 4],
  buys: [(Small, Which); 5],
  bills: [(Pick, Small); 3],
  redated: Pick,
) {
  set_time_limit(5m)
  giving = gifts.map(it => Event.give(it.0, it.1))
  buying = buys.map(it => Event.buy(it.0, it.1))
  spring = [Event.give(9, 0)] + giving[..2] + buying[..3]
  autumn = giving[2..] + buying[3..] + bills.map(it => Event.pay_late(it.0, it.1))
  play(() => {
    _ = play_history(spring + [Event.wait_half_a_year] + autumn + [Event.redate(redated)])
  })
}

test "whatever the order of bills, refunds and increases, nothing is overspent on any day" (
  gifts: [(Small, Mask); 3],
  buys: [(Small, Which); 3],
  rounds: [([BillingEvent; 4], AnyEvent); 6],
) {
  set_time_limit(5m)
  opening = [Event.give(9, 0)]
    + gifts.map(it => Event.give(it.0, it.1))
    + buys.map(it => Event.buy(it.0, it.1))
  events = rounds.flat_map(round => round.0.map(it => it.event) + [round.1.event, Event.wait_a_day])
  play(() => { _ = play_history(opening + events) })
}

test "a bill that's dated before some refunds is paid just if every day since allows it" (
  gifts: [(Small, Mask); 3],
  buys: [(Small, Which, Small); 4],
  returns: [(Pick, Small); 3],
  bills: [(Pick, Small, Pick, Bool); 5],
  corrected: (Pick, Small),
) {
  set_time_limit(5m)
  opening = [Event.give(9, 0)]
    + gifts.map(it => Event.give(it.0, it.1))
    + buys.map(it => Event.buy(it.0, it.1))
  deposits = buys.map(it => Event.pay_deposit(it.1, it.2))
  refunded = returns.flat_map(it => [Event.wait_a_day, Event.refund(it.0, 0, 1 + it.1 / 3, 0)])
  late = bills.map(it => Event.pay_dated(it.0, 1 + it.1 / 3, it.2, it.3))
  events = deposits + refunded + late
  play(() => {
    _ = play_history(opening + events + [Event.correct(corrected.0, corrected.1, 0)])
  })
}

test "a chosen gift pays its part and the rest follow in order, or else the bill is refused" (
  gifts: [(Small, Mask); 5],
  buys: [(Small, Which); 5],
  bills: [(Pick, Pick, Small, Pick, Bool); 8],
  returns: [(Pick, Small); 2],
) {
  set_time_limit(5m)
  giving = gifts.map(it => Event.give(it.0, it.1))
  paying = bills.map(it => Event.pay_from(it.0, it.1, it.2, it.3, it.4))
  first_day = [Event.give(9, 0)] + giving[..4] + buys.map(it => Event.buy(it.0, it.1)) + paying[..3]
  refunded = returns.map(it => Event.refund(it.0, 0, 1 + it.1 / 3, 0))
  next_day = [Event.wait_a_day] + giving[4..] + refunded + paying[3..]
  play(() => { _ = play_history(first_day + next_day) })
}

test "a gift can lose a purpose just if none of its money is still spent on that, or needed" (
  gifts: [(Small, Mask); 2],
  buys: [(Small, Which, Bool); 3],
  rounds: [(Pick, Small, Pick, Mask, BillingEvent); 6],
) {
  set_time_limit(5m)
  opening = [Event.give(9, 0), Event.give(9, 0)] + gifts.map(it => Event.give(it.0, it.1))
  paying = buys.flat_map(it => [Event.buy(it.0, it.1), Event.pay_dated(0, it.0, 0, it.2)])
  events = rounds.flat_map(it => [
    Event.refund(it.0, 0, it.1, 0),
    Event.repurpose(it.2 % 4, it.3),
    it.4.event,
  ])
  play(() => { _ = play_history(opening + paying + events) })
}

// On the first day each purchase comes with a gift of its size, which others may be able to use, so
// there's nothing to spare. More then comes for each, by a gift, and there's a refund.
test "a late bill warns of just the purchases that it stops being paid on its date" (
  buys: [(Small, Which, Mask, Small); 5],
  raised: (Pick, Small),
  bills: [(Pick, Pick, Small, Bool); 6],
) {
  set_time_limit(5m)
  var events = List<Event>(), later = List<Event>()
  for (count, which, mask, more) in buys {
    events += [Event.give(count, Mask(mask | (1 << which))), Event.buy(count, which)]
    later.push(:give(more, Mask(1 << which)))
  }

  events += [Event.pay_deposit(0, 2), Event.wait_a_day] + later[..4]
  events += [Event.buy(1, 0), Event.wait_a_day, Event.refund(0, 0, 1, 0)]
  events += later[4..] + [Event.raise(raised.0, raised.1)]
  for at, (gift, pick, count, more) in bills {
    // Most are dated on the first day, and some on the second.
    date: Pick = if at % 3 == 2 { 1 } else { 2 }
    events.push(:pay_from(gift, pick, count, date, more))
    events.push(:pay_dated(gift, 1 + count / 3, date, more))
  }

  play(() => { _ = play_history(events) })
}
