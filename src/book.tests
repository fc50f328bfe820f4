// Plays histories against the real server, beside the plain model in model.tests.
import calls { Edit, Seen }
import time
import server/scenarios { TestClient, wait }
import ../share/gift { Gift }
import ../share/money { Amount }
import ../share/proposal { Choice, Payment, Stage }
import ./account { signed_in }
import ./bills
import ./forecast { Cover, Forecast, Line, Shortage }
import ./gift_records { ShownGift }
import ./gifts
import ./main { play }
import ./model { allows, drawn, is_in, Mask, Model, ModelGift, ModelPurchase, Which, Who }
import ./overview
import ./people { id_of, joined }
import ./proposals { Withdrawal }
import ./purchases
import ./purposes
import ./scenes { bill, day, gift_of, motion, propose, treasurer }
import ./statement
import ./votes

const names: List<Purpose> = ["Children", "Music", "Roof"]

// A pick chooses among the rows that an event could apply to.
type Small = Int where 1 <= it <= 9
type Pick = Int where 0 <= it < 6

type Event =
  | give(Small, Mask)
  | correct(Pick, Small, Mask)
  | redate(Pick)  // The gift is said to have come today.
  | remove(Pick)
  | propose(Small, Which)
  | buy(Small, Which)  // It's proposed, and the trustees vote for it.
  | vote(Pick, Who, Choice)
  | confirm(Pick, Who)
  | name_beneficiary(Pick, Who)
  | appoint_or_dismiss(Who)
  | pay(Pick, Small)
  | mark_late(Pick, Small)  // The bill is dated on the day that it was approved.
  | withdraw(Pick)
  | wait_half_a_year

// `members` and `ids` go by Who.
type Run {
  model: Model,
  tess: TestClient,
  members: List<TestClient>,
  ids: List<Text>,
  covers: Map<Text, Cover> = Map(),  // by purchase, as they were last forecast
}

fn money(count: Small) -> Amount { Pounds.units(count * 101) }

fn details(gift: ModelGift) -> Gift {
  named = [0, 1, 2].filter(it => gift.mask != 0 and allows(gift.mask, it))
  gift_of("Gift", gift.amount, named.map(it => names[it]), on: "{gift.received_on}")
}

// Returns the model as it ends up.
fn play_history(events: [Event]) -> Model {
  (tess, trustees) = (treasurer(), Who.all.filter(it => it is not :di))
  members = Who.all.map(who => joined(who.name, if trustees.has(who) { [:trustee] } else { [] }))
  var run = Run {
    model: Model { today: day("2027-03-01"), trustees },
    tess,
    members,
    ids: Who.all.map(it => id_of(it.name)),
  }

  for event in events {
    run.apply(event)
    run.compare()
  }

  run.model
}

// ## Events

fn Run.apply(edit self, event: Event) {
  match event {
    :give(count, mask) =>
      @give(ModelGift { id: "", amount: money(count), mask, received_on: @model.today })
    :correct(pick, count, mask) if pick < @model.gifts.size =>
      @correct(pick, ModelGift { ..@model.gifts[pick], amount: money(count), mask })
    :redate(pick) if pick < @model.gifts.size =>
      @correct(pick, ModelGift { ..@model.gifts[pick], received_on: @model.today })
    :remove(pick) if pick < @model.gifts.size => @remove(pick)
    :propose(count, which) => _ = @propose(money(count), which)
    :buy(count, which) => if @propose(money(count), which) is some(at) {
      @compare()
      for who in copy @model.trustees { @vote(at, who, :in_favour) }
    }
    :vote(pick, who, choice) => if @find(pick, [:open]) is some(at) { @vote(at, who, choice) }
    :confirm(pick, who) => if @find(pick, [:open]) is some(at) { @confirm(at, who) }
    :name_beneficiary(pick, who) => if @find(pick, [:open]) is some(at) {
      @name_beneficiary(at, who)
    }
    :appoint_or_dismiss(who) => @appoint_or_dismiss(who)
    :pay(pick, count) => if @find(pick, [:approved]) is some(at) {
      @pay(at, money(count), @model.today)
    }
    :mark_late(pick, count) => if @find(pick, [:approved]) is some(at) {
      @pay(at, money(count), @model.purchases[at].decided_on else panic("it's approved"))
    }
    :withdraw(pick) => if @find(pick, [:approved, :open]) is some(at) { @withdraw(at) }
    :wait_half_a_year => @wait_half_a_year()
    :correct(..) | :redate(_) | :remove(_) => {}
  }
}

fn Run.find(self, pick: Pick, stages: [Stage]) -> Int? {
  places = List
    .filled_by(@model.purchases.size, at => at)
    .filter(at => stages.has(@model.purchases[at].stage))
  if places.is_empty() { none } else { places[pick % places.size] }
}

fn Run.give(edit self, gift: ModelGift) {
  @model.gifts.push(ModelGift { ..gift, id: @tess.send(Server.gift_records.record(details(gift))) })
}

fn Run.correct(edit self, at: Int, gift: ModelGift) {
  var wanted = copy @model
  wanted.gifts[at] = gift
  change = Edit.of(details(@model.gifts[at]), details(gift))
  @change_gifts(wanted, @tess.post_call(Server.gift_records.correct(gift.id, change)).status())
}

fn Run.remove(edit self, at: Int) {
  var wanted = copy @model
  gift = wanted.gifts.remove(at)
  seen = Seen.of(ShownGift { id: gift.id, gift: details(gift) })
  @change_gifts(wanted, @tess.post_call(Server.gift_records.remove(seen)).status())
}

fn Run.change_gifts(edit self, wanted: Model, status: Int) {
  expect status == if wanted.is_sound() { 200 } else { 400 }
  if wanted.is_sound() { @model = wanted }
}

// Returns its place among the purchases, unless there's no trustee to propose it.
fn Run.propose(edit self, cost: Amount, which: Which) -> Int? {
  id = propose(@members[Int(try @model.trustees.first())], "Purchase", cost, names[which])
  @model.purchases.push(ModelPurchase { id, cost, which })
  @model.purchases.size - 1
}

fn Run.may_vote(self, at: Int, who: Who) -> Bool {
  @model.purchases[at].stage is :open and @model.voters(@model.purchases[at]).has(who)
}

fn Run.vote(edit self, at: Int, who: Who, choice: Choice) {
  seen = motion(@tess, @model.purchases[at].id)
  status = @members[Int(who)].post_call(Server.votes.cast(seen, choice)).status()
  expect status == if @may_vote(at, who) { 200 } else { 403 }
  if not @may_vote(at, who) { return }
  @model.purchases[at].votes.retain(it => it.0 != who)
  @model.purchases[at].votes.push((who, choice))
  @decide(at)
}

fn Run.confirm(edit self, at: Int, who: Who) {
  purchase = copy @model.purchases[at]
  status = @members[Int(who)].post_call(Server.votes.confirm(motion(@tess, purchase.id))).status()
  if not @may_vote(at, who) {
    expect status == 403
  } else {
    expect status == if @model.outcome(purchase) is :open { 400 } else { 200 }
    @decide(at)
  }
}

fn Run.decide(edit self, at: Int) {
  purchase = copy @model.purchases[at]
  stage = @model.outcome(purchase)
  if stage is :open { return }
  @model.purchases[at] = ModelPurchase {
    ..purchase,
    stage,
    decided_by: @model.voters(purchase),
    decided_on: @model.today,
  }

  if stage is :declined { return }

  // The approval does just what the trustees were told that it would.
  cover = @covers.get(purchase.id) else panic("it was forecast to be short")
  for it in @model.following(purchase.id, cover) {
    expect amounts(@tess.send(Server.purchases.one(it.id)).sources) == amounts(it.sources)
  }
}

fn Run.name_beneficiary(edit self, at: Int, who: Who) {
  naming = Server.votes.name_beneficiary(@model.purchases[at].id, @ids[Int(who)])
  expect @tess.post_call(naming).status() == if @may_vote(at, who) { 200 } else { 400 }
  if @may_vote(at, who) { @model.purchases[at].named.push(who) }
}

fn Run.appoint_or_dismiss(edit self, who: Who) {
  is_held = not @model.trustees.has(who)
  signed_in("admin").send(Server.people.set_office(@ids[Int(who)], :trustee, is_held))
  if is_held { @model.trustees.push(who) } else { @model.trustees.retain(it => it != who) }
}

fn Run.pay(edit self, at: Int, most: Amount, paid_on: time.Date) {
  (before, unpaid) = (copy @model, copy @model.purchases[at])
  cost = min(unpaid.cost, most)
  paid = ModelPurchase { ..unpaid, stage: :paid, cost, paid_on }
  preview = @tess.send(Server.bills.preview(paid.id, cost, paid_on, false))
  expect (preview is not none) == before.can_pay(paid)
  payment = Payment { amount: cost, paid_on }
  paying = Server.bills.pay(bill(@tess, paid.id, payment), payment, false)
  expect @tess.post_call(paying).status() == if before.can_pay(paid) { 200 } else { 400 }
  outlook = preview else return

  @model.purchases[at] = ModelPurchase { ..paid, sources: outlook.sources }
  expect amounts(outlook.squeezed) == before.squeezed_by(@model)

  // It's paid with what was set aside for it, unless some of that came after its date.
  set_aside = @model.gifts.filter(gift => drawn([unpaid], gift) > 0)
  if set_aside.all(gift => gift.received_on <= paid_on) {
    expect outlook.sources.all(
      used => unpaid.sources.any(it => it.id == used.id and used.amount <= it.amount)
    )
  }
}

fn Run.withdraw(edit self, at: Int) {
  voters = @model.voters(@model.purchases[at])
  edit purchase = @model.purchases[at]
  seen = Seen.of(Withdrawal { id: purchase.id, stage: purchase.stage })
  @tess.send(Server.proposals.withdraw(seen, "No"))
  (purchase.stage, purchase.sources, purchase.decided_by) = (:withdrawn, [], voters)
}

// The first wait ends on 1 September, the first day of a statement's year.
fn Run.wait_half_a_year(edit self) {
  wait(24h * 184)
  @model.today = @model.today.plus_days(184) else panic("that's in the calendar")
  (@tess, @members) = (signed_in("tess"), Who.all.map(who => signed_in(who.name)))
}

// ## What a member is shown

fn Run.compare(edit self) {
  var forecasts = List<(ModelPurchase, Forecast)>()
  for at, purchase in copy @model.purchases {
    page = @tess.send(Server.purchases.one(purchase.id))
    expect page.stage == purchase.stage
    expect page.ballot.tally.voters == @model.voters(purchase).size
    expect page.ballot.tally.in_favour == @model.count(purchase, :in_favour)
    expect page.ballot.tally.against == @model.count(purchase, :against)

    // Only an unpaid purchase's sources may move.
    if purchase.stage is :approved { @model.purchases[at].sources = page.sources }
    expect page.sources + page.bills.flat_map(it => it.sources) == @model.purchases[at].sources
    expect (page.forecast is none) == (purchase.stage is not :open)
    if page.forecast is some(forecast) { forecasts.push((purchase, forecast)) }
  }

  @compare_gifts()
  @compare_lists()
  @compare_statements()
  @covers.clear()
  for (wanted, forecast) in forecasts {
    match forecast {
      :short(shortage) => @compare_shortage(wanted, shortage)
      :covered(cover) => {
        @compare_cover(wanted, cover)
        @covers[wanted.id] = cover
      }
    }
  }
}

fn Run.compare_lists(self) {
  shortfalls = @model.at(:open).map(it => (it.id, @model.short_by(it)))
  expect @tess.send(Server.overview.get()).votes.map(it => (it.id, it.short_by)) == shortfalls
  expect @tess.send(Server.purchases.list())
      .reversed()
      .filter(it => it.short_by != 0)
      .map(it => (it.id, it.short_by))
    == shortfalls.filter(it => it.1 != 0)
}

fn Run.compare_statements(self) {
  days = [@model.today]
    + @model.gifts.map(it => it.received_on)
    + @model.purchases.filter_map(it => it.paid_on)
  years = List.filled_by(20, n => 2045 - n).filter(year => days.any(it => is_in(it, year)))
  expect @tess.send(Server.statement.for_year(none)).year == years[0]
  for year in years {
    (shown, bills) = (@tess.send(Server.statement.for_year(year)), @model.bills_in(year))
    expect shown.years == years
    expect shown.gifts.all(it => it.brought_forward >= 0 and it.carried_forward >= 0)
    expect shown.bills.map(it => (it.purchase_id, Pounds(it.amount))).sorted()
      == bills.map(it => (it.id, it.cost))
    expect shown.bills.map(it => it.paid_on) == bills.filter_map(it => it.paid_on).sorted()

    lines = @model.gifts.map(gift => {
      received: Pounds = if is_in(gift.received_on, year) { gift.amount } else { 0 }
      (
        gift.id,
        [@model.opening(gift, year), received, drawn(bills, gift), @model.opening(gift, year + 1)],
      )
    })

    expect shown.gifts.map(
      it => (it.id, [it.brought_forward, it.received, it.spent, it.carried_forward])
    ) == lines.filter(line => line.1.any(it => it != 0))
  }
}

fn Run.compare_shortage(self, wanted: ModelPurchase, shortage: Shortage) {
  expect shortage.short_by == @model.short_by(wanted) and shortage.short_by > 0

  // It lists every gift that could pay for the purposes that it names, and all that's approved for
  // them.
  tight = [0, 1, 2].filter(it => shortage.purposes.has(names[it]))
  gifts =
    @model.gifts.filter(gift => @model.left(gift) > 0 and tight.any(it => allows(gift.mask, it)))
  rivals = @model.at(:approved).filter(it => tight.has(it.which))
  expect tight.has(wanted.which) and tight.size == shortage.purposes.size
  expect amounts(shortage.gifts) == gifts.map(it => (it.id, @model.left(it)))
  expect amounts(shortage.rivals) == rivals.map(it => (it.id, it.cost))

  // The page calls this the most that it could cost.
  expect shortage.gifts.sum(it => it.amount) - shortage.rivals.sum(it => it.amount)
    == @model.room_for(wanted.which)
}

fn Run.compare_cover(self, wanted: ModelPurchase, cover: Cover) {
  expect @model.short_by(wanted) == 0
  var after = copy @model
  for edit it in after.purchases {
    if it.id == wanted.id { it.stage = :approved }
  }

  expect after.keeps_limits(after.at(:paid) + after.following(wanted.id, cover))
  expect amounts(cover.squeezed) == @model.squeezed_by(after)

  // Each move is of an unpaid purchase, and from some gifts to others.
  for move in cover.moves {
    expect @model.at(:approved).any(it => it.id == move.purchase_id)
    expect not move.from.is_empty() and move.from.all(from => move.to.all(it => it.id != from.id))
  }
}

// In the order of their ids, which is the order in which they were made.
fn amounts(lines: [Line]) -> List<(Text, Pounds)> { lines.map(it => (it.id, it.amount)).sorted() }

fn Run.compare_gifts(self) {
  unpaid = @model.at(:approved)
  expect @model.keeps_limits(@model.at(:paid) + unpaid)
  expect @model.gifts.filter(it => it.mask == 0).sum(it => drawn(unpaid, it))
    == @model.needs_of_general_funds()
  expect @tess.send(Server.gifts.list()).reversed().map(it => (it.id, it.free))
    == @model.gifts.map(it => (it.id, @model.left(it) - drawn(unpaid, it)))
  expect @tess.send(Server.purposes.summaries()).map(it => it.available)
    == [0, 1, 2].map(it => @model.room_for(it))
}

// ## Histories

with scenarios

test "whatever happens, gifts keep their limits, paid bills stay put, and what fits is approved" (
  first_gifts: [(Small, Mask); 3],
  first_buys: [(Small, Which); 3],
  events: [Event; 20],
) {
  set_time_limit(5m)
  opening =
    first_gifts.map(it => Event.give(it.0, it.1)) + first_buys.map(it => Event.buy(it.0, it.1))
  play(() => { _ = play_history(opening + events) })
}

// A generated history seldom lines up as many events as these need.
test "a vote waits for money, and is decided by those who may vote when it comes" {
  play(() => {
    model = play_history([
      :buy(5, 2), :buy(5, 1), :buy(1, 0),
      :confirm(0, :ann),
      :give(5, 0),
      :confirm(0, :di),
      :confirm(0, :ann),
      :confirm(0, :ann),
      :remove(0),
      :give(6, 4),
      :give(1, 1),
      :appoint_or_dismiss(:di), :appoint_or_dismiss(:bo), :name_beneficiary(0, :cy),
      :confirm(0, :ann),
      :vote(0, :di, :against),
      :remove(0),
      :confirm(0, :di),
      :appoint_or_dismiss(:ann),
    ])
    expect model.purchases.map(it => it.stage) == [:approved, :declined, :approved]
    expect model.gifts.map(it => it.mask) == [4, 1]
  })
}

test "a vote that's lost once there are fewer voters is confirmed without the money" {
  play(() => {
    model = play_history([
      :propose(5, 2), :vote(0, :ann, :against), :appoint_or_dismiss(:cy), :confirm(0, :bo),
    ])
    expect model.purchases.map(it => it.stage) == [:declined]
  })
}

test "an unpaid purchase leaves general funds when a withdrawal or a smaller bill frees a gift" {
  play(() => {
    freeing: Event = each(:withdraw(0), :pay(0, 1))
    model = play_history([:give(5, 4), :give(9, 0), :buy(5, 2), :buy(3, 2), freeing])
    expect model.purchases[1].sources.map(it => it.id) == [model.gifts[0].id]
  })
}

// The first gift is for Children or Music, and the second for Music or Roof.
test "a forecast moves an unpaid purchase, squeezes a proposal, and explains a shortage" {
  play(() => {
    model = play_history([
      :give(6, 3), :give(4, 6),
      :buy(5, 1),
      :propose(4, 0), :propose(3, 2), :propose(6, 0), :propose(1, 0),
      :vote(0, :ann, :in_favour), :vote(0, :bo, :in_favour),
      :pay(0, 5),
    ])
    expect model.purchases.map(it => it.stage) == [:paid, :approved, :open, :open, :open]
    expect model.purchases[0].sources.map(it => it.amount) == [2.02, 3.03]
  })
}

test "a bill that's marked two years late takes nothing from a gift that came since" {
  play(() => {
    model = play_history([
      :give(9, 0), :buy(5, 2), :buy(2, 1),
      :wait_half_a_year, :pay(1, 2), :wait_half_a_year, :wait_half_a_year,
      :give(3, 4), :mark_late(0, 4),
    ])
    expect [2026, 2027, 2028, 2029].map(year => model.opening(model.gifts[1], year))
      == [0, 0, 0, 3.03]
  })
}

test "whatever has happened since its date, a bill is paid just if the gifts of that day allow" (
  gifts: [(Small, Mask); 4],
  buys: [(Small, Which); 5],
  bills: [(Pick, Small); 3],
  redated: Pick,
) {
  set_time_limit(5m)
  giving = gifts.map(it => Event.give(it.0, it.1))
  buying = buys.map(it => Event.buy(it.0, it.1))
  spring = [Event.give(9, 0)] + giving[..2] + buying[..3]
  autumn = giving[2..] + buying[3..] + bills.map(it => Event.mark_late(it.0, it.1))
  play(() => {
    _ = play_history(spring + [Event.wait_half_a_year] + autumn + [Event.redate(redated)])
  })
}
