// Plays generated histories against the real server, beside a model that knows nothing of its
// search.
import calls { Edit, Seen }
import server/scenarios { TestClient }
import ../share/money { Amount }
import ./forecast { Line }
import ./gift_records
import ./gifts
import ./main { play }
import ./proposals { Withdrawal }
import ./purchases
import ./purposes
import ./scenes { gift_of, give, pay, propose, stage_of, treasurer, trustees, vote }

const names: List<Purpose> = ["Children", "Music", "Roof"]

// A gift's mask has a bit for each purpose, and 0 is for any. A pick chooses among the rows so far.
type Mask = Int where 0 <= it < 8
type Which = Int where 0 <= it < 3
type Small = Int where 1 <= it <= 9
type Pick = Int where 0 <= it < 6

type Event =
  | give(Small, Mask)
  | correct(Pick, Small, Mask)
  | buy(Small, Which)
  | pay(Pick, Small)
  | withdraw(Pick)

data ModelGift { id: Text, amount: Amount, mask: Mask }
data ModelPurchase { id: Text, cost: Amount, which: Which, sources: List<Line> = [] }

data Model {
  gifts: List<ModelGift> = [],
  unpaid: List<ModelPurchase> = [],
  paid: List<ModelPurchase> = [],
}

fn money(count: Small) -> Amount { Pounds.units(count * 101) }
fn allows(mask: Int, which: Int) -> Bool { mask == 0 or ((mask >> which) & 1) == 1 }

fn purposes_in(mask: Mask) -> List<Purpose> {
  [0, 1, 2].filter(it => mask != 0 and allows(mask, it)).map(it => names[it])
}

fn drawn(purchases: [ModelPurchase], gift: ModelGift) -> Pounds {
  purchases.flat_map(it => it.sources).filter(it => it.id == gift.id).sum(it => it.amount)
}

// By Hall's theorem, this is what's spare in the tightest set of purposes that has `which` in it.
fn Model.room_for(self, which: Which) -> Pounds {
  spare = [1, 2, 3, 4, 5, 6, 7].filter(set => allows(set, which)).map(set => {
    usable = @gifts.filter(it => it.mask == 0 or (it.mask & set) != 0)
    usable.sum(it => it.amount - drawn(@paid, it))
      - @unpaid.filter(it => allows(set, it.which)).sum(it => it.cost)
  })

  spare.min() else panic("some set has it")
}

fn Model.is_sound(self) -> Bool {
  [0, 1, 2].all(which => @room_for(which) >= 0) and @gifts.all(gift => {
    drawn(@paid, gift) <= gift.amount
      and @paid.all(it => allows(gift.mask, it.which) or drawn([it], gift) == 0)
  })
}

fn Model.apply(edit self, event: Event, tess: TestClient, ann: TestClient, bo: TestClient) {
  match event {
    :give(count, mask) => {
      id = give(tess, "Gift", money(count), purposes_in(mask))
      @gifts.push(ModelGift { id, amount: money(count), mask })
    }
    :correct(pick, count, mask) if pick < @gifts.size => {
      var wanted = copy self
      wanted.gifts[pick] = ModelGift { id: @gifts[pick].id, amount: money(count), mask }
      was = gift_of("Gift", @gifts[pick].amount, purposes_in(@gifts[pick].mask))
      change = Edit.of(was, gift_of("Gift", money(count), purposes_in(mask)))
      reply = tess.post_call(Server.gift_records.correct(@gifts[pick].id, change))
      expect reply.status() == if wanted.is_sound() { 200 } else { 400 }
      if wanted.is_sound() { @gifts = wanted.gifts }
    }
    :buy(count, which) => {
      id = propose(ann, "Purchase", money(count), names[which])
      vote(ann, id)
      vote(bo, id)
      fits = money(count) <= @room_for(which)
      expect (stage_of(ann, id) is :approved) == fits
      if fits {
        @unpaid.push(ModelPurchase { id, cost: money(count), which })
      }
    }
    :pay(pick, count) if not @unpaid.is_empty() => {
      bill = @unpaid.remove(pick % @unpaid.size)
      cost = min(bill.cost, money(count))
      pay(tess, bill.id, cost)
      @paid.push(ModelPurchase {
        ..bill,
        cost,
        sources: tess.send(Server.purchases.one(bill.id)).sources,
      })
    }
    :withdraw(pick) if not @unpaid.is_empty() => {
      id = @unpaid.remove(pick % @unpaid.size).id
      tess.send(Server.proposals.withdraw(Seen.of(Withdrawal { id, stage: :approved }), "No"))
    }
    else => {}
  }
}

fn Model.compare(self, reader: TestClient) {
  expect reader.send(Server.purposes.summaries()).map(it => it.available)
    == [0, 1, 2].map(it => @room_for(it))

  shown = (@paid + @unpaid).map(it => ModelPurchase {
    ..it,
    sources: reader.send(Server.purchases.one(it.id)).sources,
  })

  expect shown[..@paid.size] == @paid
  expect shown.all(purchase => purchase.sources.sum(it => it.amount) == purchase.cost)

  rows = reader.send(Server.gifts.list())
  for gift in @gifts {
    expect shown.all(it => allows(gift.mask, it.which) or drawn([it], gift) == 0)
    expect drawn(shown, gift) <= gift.amount
    expect rows.first_where(it => it.id == gift.id)?.free == gift.amount - drawn(shown, gift)
  }
}

test "whatever happens, gifts keep their limits, paid bills stay put, and what fits is approved" (
  first_gifts: [(Small, Mask); 3],
  events: [Event; 14],
) with scenarios {
  set_time_limit(5m)
  play(() => {
    (tess, (ann, bo, _)) = (treasurer(), trustees())
    var model = Model {}
    for event in first_gifts.map(it => Event.give(it.0, it.1)) + events {
      model.apply(event, tess, ann, bo)
      model.compare(ann)
    }
  })
}
