// A slow, plain model of the chapel, for book.tests. It's written from SPEC.md and NOTES.md, and
// calls none of the server's code.
import time
import ../share/money { Amount, Pounds }
import ../share/proposal { Choice, Stage }
import ./forecast { Cover, Line }

// There are three purposes. A gift's mask has a bit for each, and 0 is for any.
pub type Mask = Int where 0 <= it < 8
pub type Which = Int where 0 <= it < 3
pub type Who = ann | bo | cy | di

pub data ModelGift { id: Text, amount: Amount, mask: Mask, received_on: time.Date }

// A bill or a refund. Only a bill has refunds.
pub data Entry { amount: Pounds, on: time.Date, lines: List<Line>, refunds: List<Entry> = [] }

// The model only works out the sources of a bill whose first gift was chosen. It's told the others,
// and judges them.
pub data ModelPurchase {
  id: Text,
  cost: Pounds,  // what was asked for
  which: Which,
  stage: Stage = :open,
  votes: List<(Who, Choice)> = [],
  named: List<Who> = [],
  decided_by: List<Who>? = none,
  decided_on: time.Date? = none,
  bills: List<Entry> = [],
  sources: List<Line> = [],  // what's set aside
  increase_of: Text? = none,
}

pub data Model {
  today: time.Date,
  // Each day that has been played, with today first. Nothing has another date.
  days: List<time.Date>,
  trustees: List<Who>,
  gifts: List<ModelGift> = [],
  purchases: List<ModelPurchase> = [],
}

pub fn allows(mask: Int, which: Int) -> Bool { mask == 0 or ((mask >> which) & 1) == 1 }

fn share(lines: [Line], gift: ModelGift) -> Pounds {
  lines.filter(it => it.id == gift.id).sum(it => it.amount)
}

pub fn drawn(purchases: [ModelPurchase], gift: ModelGift) -> Pounds {
  purchases.sum(it => share(it.sources, gift))
}

pub fn taken(entries: [Entry], gift: ModelGift) -> Pounds {
  entries.sum(it => share(it.lines, gift))
}

pub fn refunds_of(bills: [Entry]) -> List<Entry> { bills.flat_map(it => it.refunds) }

fn up_to(entries: [Entry], day: time.Date) -> List<Entry> { entries.filter(it => it.on <= day) }

pub fn Model.at(self, stage: Stage) -> List<ModelPurchase> {
  @purchases.filter(it => it.stage == stage)
}

pub fn Model.unpaid(self) -> List<ModelPurchase> {
  @purchases.filter(it => it.stage is :approved | :part_paid)
}

pub fn Model.bills(self) -> List<Entry> { @purchases.flat_map(it => it.bills) }

pub fn Model.increases(self, id: Text) -> List<ModelPurchase> {
  @purchases.filter(it => it.increase_of == id)
}

// What a gift held at the end of a day, going by the bills and the refunds alone.
pub fn Model.held(self, gift: ModelGift, day: time.Date) -> Pounds {
  gift.amount - taken(up_to(@bills(), day), gift) + taken(up_to(refunds_of(@bills()), day), gift)
}

pub fn Model.left(self, gift: ModelGift) -> Pounds { @held(gift, @today) }

pub fn Model.approved(self, purchase: ModelPurchase, by: time.Date) -> Pounds {
  granted = @increases(purchase.id).filter(it => it.stage is :granted)
  purchase.cost + granted.filter(it => it.decided_on is some(day) and day <= by).sum(it => it.cost)
}

// What had been approved by the end of a day, less the bills, plus the refunds.
pub fn Model.unspent(self, purchase: ModelPurchase, day: time.Date) -> Pounds {
  @approved(purchase, by: day)
    - up_to(purchase.bills, day).sum(it => it.amount)
    + up_to(refunds_of(purchase.bills), day).sum(it => it.amount)
}

pub fn Model.due(self, purchase: ModelPurchase) -> Pounds {
  if purchase.stage is :approved | :part_paid { @unspent(purchase, @today) } else { 0 }
}

// The most that a gift could give to a bill of this date.
pub fn Model.could_give(self, gift: ModelGift, which: Which, on: time.Date) -> Pounds {
  if not allows(gift.mask, which) or gift.received_on > on { return 0 }
  @days.filter(day => day >= on).map(day => @held(gift, day)).min()
    else panic("it isn't after today")
}

// What the gifts that serve a set of purposes hold, less what's left to pay for those purposes.
fn Model.spare(self, set: Int, gifts: [ModelGift]) -> Pounds {
  gifts.filter(it => it.mask == 0 or (it.mask & set) != 0).sum(it => @left(it))
    - @unpaid().filter(it => allows(set, it.which)).sum(it => @due(it))
}

const sets: List<Int> = [1, 2, 3, 4, 5, 6, 7]

// By Hall's theorem, this is what's spare in the tightest set of purposes that has `which` in it.
pub fn Model.room_for(self, which: Which) -> Pounds {
  sets.filter(set => allows(set, which)).map(set => @spare(set, @gifts)).min()
    else panic("some set has it")
}

pub fn Model.short_by(self, wanted: ModelPurchase) -> Pounds {
  max(0, wanted.cost - @room_for(wanted.which))
}

// Whether this bill can be paid on its date, and leave all that's still to pay covered. It's Hall's
// theorem again, for the bill together with each set of purposes.
pub fn Model.can_pay(
  self,
  purchase: ModelPurchase,
  amount: Pounds,
  on: time.Date,
  more: Bool,
) -> Bool {
  if @days.any(day => day >= on and @unspent(purchase, day) < amount) { return false }
  rest: Pounds = if more { @due(purchase) - amount } else { 0 }
  (sets + [0]).all(set => {
    rivals = @unpaid().filter(it => ((set >> it.which) & 1) == 1)
    usable = @gifts.sum(gift => {
      is_shared = rivals.any(it => allows(gift.mask, it.which))
      if is_shared { @left(gift) } else { @could_give(gift, purchase.which, on) }
    })

    usable >= amount + rivals.sum(it => if it.id == purchase.id { rest } else { @due(it) })
  })
}

// The purchases that one bill of this date could finish, each with what's left to pay.
pub fn Model.finishable_on(self, on: time.Date) -> List<(Text, Pounds)> {
  waiting = @unpaid().filter(it => @due(it) > 0 and it.decided_on is some(day) and day <= on)
  waiting.filter(it => @can_pay(it, @due(it), on, more: false)).map(it => (it.id, @due(it)))
}

// The gifts that a treasurer may choose from, narrowest and then oldest first.
pub fn Model.on_offer(self, which: Which) -> List<ModelGift> {
  @gifts
    .filter(gift => allows(gift.mask, which) and @left(gift) > 0)
    .sorted_by(
      gift => (
        if gift.mask == 0 { 4 } else { [0, 1, 2].count(it => allows(gift.mask, it)) },
        gift.received_on,
      )
    )
}

// The sources of a bill that's paid first from this gift, or none if it has to be refused.
pub fn Model.paid_first_from(
  self,
  chosen: ModelGift,
  purchase: ModelPurchase,
  amount: Pounds,
  on: time.Date,
  more: Bool,
) -> List<Line>? {
  offered = @on_offer(purchase.which)
  if not offered.has(chosen) or not @can_pay(purchase, amount, on, more) { return none }
  released = if more { amount } else { @due(purchase) }
  var lines = List<Line>()
  for gift in [chosen] + offered.filter(it => it != chosen) {
    // Every set of purposes that the gift serves has to stay covered.
    spares = sets.filter(set => gift.mask == 0 or (gift.mask & set) != 0).map(set => {
      serving = @gifts.filter(it => it.mask == 0 or (it.mask & set) != 0)
      spare = @spare(set, @gifts) - serving.sum(it => share(lines, it))
      if allows(set, purchase.which) { spare + released } else { spare }
    })

    limits = [amount - lines.sum(it => it.amount), @could_give(gift, purchase.which, on)] + spares
    part = limits.min() else panic("there are limits")
    if gift == chosen and part < min(amount, @left(gift)) { return none }
    if part > 0 {
      lines.push(Line { id: gift.id, title: "Gift", amount: part })
    }
  }

  lines
}

// What each gift gets back of a refund, the last listed first, or none if they paid less than that.
pub fn shares_of_refund(bill: Entry, amount: Pounds) -> List<Line>? {
  var shares = List<Line>(), rest = amount
  for line in bill.lines.reversed() {
    had_back = bill.refunds.flat_map(it => it.lines).filter(it => it.id == line.id)
    part = min(rest, line.amount - had_back.sum(it => it.amount))
    if part > 0 { shares.push(Line { ..line, amount: part }) }
    rest -= part
  }

  if rest == 0 { shares } else { none }
}

// The open proposals that fit now but wouldn't afterwards, and how short each would be.
pub fn Model.squeezed_by(self, after: Model) -> List<(Text, Pounds)> {
  fitting = after.at(:open).filter(it => @short_by(it) == 0)
  fitting.map(it => (it.id, after.short_by(it))).filter(it => it.1 > 0)
}

// The unpaid purchases, with the sources that a forecast says they'd have. Its gifts go to `id`.
pub fn Model.following(self, id: Text, cover: Cover) -> List<ModelPurchase> {
  @unpaid().map(purchase => {
    moves = cover.moves.filter(it => it.purchase_id == purchase.id)
    sources = @gifts.map(gift => {
      added: Pounds = if purchase.id == id { share(cover.sources, gift) } else { 0 }
      gained = added + moves.sum(it => share(it.to, gift) - share(it.from, gift))
      Line { id: gift.id, title: "Gift", amount: share(purchase.sources, gift) + gained }
    })

    ModelPurchase { ..purchase, sources: sources.filter(it => it.amount != 0) }
  })
}

// What the earmarked gifts can't pay of the approved purchases, however they're arranged.
pub fn Model.needs_of_general_funds(self) -> Pounds {
  earmarked = @gifts.filter(it => it.mask != 0)
  max(0, sets.map(set => -@spare(set, earmarked)).max() else panic("there are sets"))
}

fn Model.add_up(self, lines: [Line], to: Pounds, by: time.Date) -> Bool {
  lines.sum(it => it.amount) == to and lines.all(line => {
    line.amount > 0 and @gifts.any(it => it.id == line.id and it.received_on <= by)
  })
}

// Whether these purchases' sources are gifts that allow them, cover what's left, and overdraw none.
pub fn Model.covers(self, unpaid: [ModelPurchase]) -> Bool {
  @gifts.all(gift => drawn(unpaid, gift) <= @left(gift))
    and @gifts.all(gift => drawn(unpaid.filter(it => not allows(gift.mask, it.which)), gift) == 0)
    and unpaid.all(it => @add_up(it.sources, @due(it), @today))
}

// What a gift has paid for purposes that it doesn't allow, and not had back.
fn Model.misspent(self, gift: ModelGift) -> Pounds {
  bills = @purchases.filter(it => not allows(gift.mask, it.which)).flat_map(it => it.bills)
  taken(bills, gift) - taken(refunds_of(bills), gift)
}

// Whether the bills' gifts came in time, nothing is misspent, and on no day was anything overspent.
pub fn Model.do_bills_stand(self) -> Bool {
  @bills().all(bill => @add_up(bill.lines, bill.amount, bill.on))
    and @gifts.all(it => @misspent(it) == 0)
    and @days.all(day => {
      @gifts.all(it => @held(it, day) >= 0) and @purchases.all(it => @unspent(it, day) >= 0)
    })
}

// Whether the bills stand, and all that's left to pay can be covered.
pub fn Model.is_sound(self) -> Bool {
  @do_bills_stand() and [0, 1, 2].all(which => @room_for(which) >= 0)
}

pub fn Model.voters(self, purchase: ModelPurchase) -> List<Who> {
  purchase.decided_by else @trustees.filter(it => not purchase.named.has(it))
}

pub fn Model.count(self, purchase: ModelPurchase, choice: Choice) -> Int {
  @voters(purchase).count(who => purchase.votes.has((who, choice)))
}

// The stage that an open purchase moves to when a trustee presses a button.
pub fn Model.outcome(self, purchase: ModelPurchase) -> Stage {
  (in_favour, against) = (@count(purchase, :in_favour), @count(purchase, :against))
  others = @voters(purchase).size - in_favour
  if in_favour >= 2 and in_favour > others and @short_by(purchase) == 0 {
    return if purchase.increase_of is none { :approved } else { :granted }
  }

  if against > 0 and against >= @voters(purchase).size - against { :declined } else { :open }
}

// Whether this day comes before the statement's year that starts in `year`.
pub fn is_before(day: time.Date, year: Int) -> Bool { "{day}" < "{year}-09-01" }

pub fn is_in(day: time.Date, year: Int) -> Bool {
  is_before(day, year + 1) and not is_before(day, year)
}

// Those of this year, each with its purchase's id. `pick` chooses a purchase's bills or its
// refunds.
pub fn Model.entries_in(
  self,
  year: Int,
  pick: fn(ModelPurchase) -> List<Entry>,
) -> List<(Text, Entry)> {
  @purchases.flat_map(
    purchase => pick(purchase).filter(it => is_in(it.on, year)).map(it => (purchase.id, it))
  )
}

// What was left of a gift as this year began, going by the dates on it and on the bills and
// refunds.
pub fn Model.opening(self, gift: ModelGift, year: Int) -> Pounds {
  (if is_before(gift.received_on, year) { gift.amount } else { 0 })
    - taken(@bills().filter(it => is_before(it.on, year)), gift)
    + taken(refunds_of(@bills()).filter(it => is_before(it.on, year)), gift)
}
