// A slow, plain model of the chapel, for book.tests. It's written from SPEC.md and NOTES.md, and
// calls none of the server's code.
import time
import ../share/money { Amount, Pounds }
import ../share/proposal { Choice, Stage }
import ./forecast { Cover, Line }

// There are three purposes. A gift's mask has a bit for each, and 0 is for any.
pub type Mask = Int where 0 <= it < 8
pub type Which = Int where 0 <= it < 3
pub type Who = ann | bo | cy | di

pub data ModelGift { id: Text, amount: Amount, mask: Mask, received_on: time.Date }

// The model doesn't choose sources. It's told them, and judges them.
pub data ModelPurchase {
  id: Text,
  cost: Pounds,  // what was paid, once it has been
  which: Which,
  stage: Stage = :open,
  votes: List<(Who, Choice)> = [],
  named: List<Who> = [],
  decided_by: List<Who>? = none,
  decided_on: time.Date? = none,
  paid_on: time.Date? = none,
  sources: List<Line> = [],
}

pub data Model {
  today: time.Date,
  trustees: List<Who>,
  gifts: List<ModelGift> = [],
  purchases: List<ModelPurchase> = [],
}

pub fn allows(mask: Int, which: Int) -> Bool { mask == 0 or ((mask >> which) & 1) == 1 }

pub fn could_pay(gift: ModelGift, purchase: ModelPurchase) -> Bool {
  allows(gift.mask, purchase.which)
    and (purchase.paid_on is not some(day) or gift.received_on <= day)
}

fn share(lines: [Line], gift: ModelGift) -> Pounds {
  lines.filter(it => it.id == gift.id).sum(it => it.amount)
}

pub fn drawn(purchases: [ModelPurchase], gift: ModelGift) -> Pounds {
  purchases.sum(it => share(it.sources, gift))
}

pub fn Model.at(self, stage: Stage) -> List<ModelPurchase> {
  @purchases.filter(it => it.stage == stage)
}

pub fn Model.left(self, gift: ModelGift) -> Pounds { gift.amount - drawn(@at(:paid), gift) }

// What the gifts that serve a set of purposes hold, less what's approved for those purposes.
fn Model.spare(self, set: Int, gifts: [ModelGift]) -> Pounds {
  gifts.filter(it => it.mask == 0 or (it.mask & set) != 0).sum(it => @left(it))
    - @at(:approved).filter(it => allows(set, it.which)).sum(it => it.cost)
}

const sets: List<Int> = [1, 2, 3, 4, 5, 6, 7]

// By Hall's theorem, this is what's spare in the tightest set of purposes that has `which` in it.
pub fn Model.room_for(self, which: Which) -> Pounds {
  sets.filter(set => allows(set, which)).map(set => @spare(set, @gifts)).min()
    else panic("some set has it")
}

pub fn Model.short_by(self, wanted: ModelPurchase) -> Pounds {
  max(0, wanted.cost - @room_for(wanted.which))
}

// Whether this bill can be paid on its date, and leave the other approved purchases covered. It's
// Hall's theorem again, for the bill together with each set of purposes.
pub fn Model.can_pay(self, bill: ModelPurchase) -> Bool {
  others = @at(:approved).filter(it => it.id != bill.id)
  (sets + [0]).all(set => {
    rivals = others.filter(it => ((set >> it.which) & 1) == 1)
    usable = @gifts.filter(gift => (rivals + [bill]).any(it => could_pay(gift, it)))
    usable.sum(it => @left(it)) >= bill.cost + rivals.sum(it => it.cost)
  })
}

// The open proposals that fit now but wouldn't afterwards, and how short each would be.
pub fn Model.squeezed_by(self, after: Model) -> List<(Text, Pounds)> {
  fitting = after.at(:open).filter(it => @short_by(it) == 0)
  fitting.map(it => (it.id, after.short_by(it))).filter(it => it.1 > 0)
}

// The approved purchases, with the sources that this forecast for one of them says they'd have.
pub fn Model.following(self, id: Text, cover: Cover) -> List<ModelPurchase> {
  @at(:approved).map(purchase => {
    if purchase.id == id { return ModelPurchase { ..purchase, sources: cover.sources } }
    moves = cover.moves.filter(it => it.purchase_id == purchase.id)
    sources = @gifts.map(gift => {
      gained = moves.sum(it => share(it.to, gift) - share(it.from, gift))
      Line { id: gift.id, title: "Gift", amount: share(purchase.sources, gift) + gained }
    })

    ModelPurchase { ..purchase, sources: sources.filter(it => it.amount != 0) }
  })
}

// What the earmarked gifts can't pay of the approved purchases, however they're arranged.
pub fn Model.needs_of_general_funds(self) -> Pounds {
  earmarked = @gifts.filter(it => it.mask != 0)
  max(0, sets.map(set => -@spare(set, earmarked)).max() else panic("there are sets"))
}

// Whether these purchases' sources are gifts that allow them and came in time, and overdraw none.
pub fn Model.keeps_limits(self, purchases: [ModelPurchase]) -> Bool {
  @gifts.all(gift => drawn(purchases, gift) <= gift.amount) and purchases.all(purchase => {
    purchase.sources.sum(it => it.amount) == purchase.cost and purchase.sources.all(source => {
      source.amount > 0 and @gifts.any(it => it.id == source.id and could_pay(it, purchase))
    })
  })
}

// Whether the paid bills stand, and every approved purchase can be covered.
pub fn Model.is_sound(self) -> Bool {
  @keeps_limits(@at(:paid)) and [0, 1, 2].all(which => @room_for(which) >= 0)
}

pub fn Model.voters(self, purchase: ModelPurchase) -> List<Who> {
  purchase.decided_by else @trustees.filter(it => not purchase.named.has(it))
}

pub fn Model.count(self, purchase: ModelPurchase, choice: Choice) -> Int {
  @voters(purchase).count(who => purchase.votes.has((who, choice)))
}

// The stage that an open purchase moves to when a trustee presses a button.
pub fn Model.outcome(self, purchase: ModelPurchase) -> Stage {
  (in_favour, against) = (@count(purchase, :in_favour), @count(purchase, :against))
  others = @voters(purchase).size - in_favour
  if in_favour >= 2 and in_favour > others and @short_by(purchase) == 0 { return :approved }
  if against > 0 and against >= @voters(purchase).size - against { :declined } else { :open }
}

// Whether this day comes before the statement's year that starts in `year`.
pub fn is_before(day: time.Date, year: Int) -> Bool { "{day}" < "{year}-09-01" }

pub fn is_in(day: time.Date, year: Int) -> Bool {
  is_before(day, year + 1) and not is_before(day, year)
}

pub fn Model.bills_in(self, year: Int) -> List<ModelPurchase> {
  @purchases.filter(it => it.paid_on is some(day) and is_in(day, year))
}

// What was left of a gift as this year began, going by the dates on the gift and on the bills.
pub fn Model.opening(self, gift: ModelGift, year: Int) -> Pounds {
  earlier = @purchases.filter(it => it.paid_on is some(day) and is_before(day, year))
  (if is_before(gift.received_on, year) { gift.amount } else { 0 }) - drawn(earlier, gift)
}
