// The steps that scenes share. A scene starts on Monday 1 March 2027.
import time
import server/scenarios { TestClient }
import ../share/gift { Gift }
import ../share/money { Amount }
import ../share/proposal { Proposal }
import ../share/scope { Purpose, Purposes, Scope }
import ../share/wording { Title }
import ./gifts
import ./people { joined }
import ./proposals
import ./purposes

pub fn day(text: Str) -> time.Date { time.Date.parse(text) else panic("that's not a date") }

// Tess, who has added three purposes.
pub fn treasurer() -> TestClient {
  tess = joined("Tess", [:treasurer])
  for name in ["Roof", "Music", "Children"] { tess.send(Server.purposes.add(name)) }
  tess
}

// With no purposes, it's a gift for anything.
pub fn gift_of(
  title: Title,
  amount: Amount,
  allowed: List<Purpose>,
  on: Str = "2027-02-01",
) -> Gift {
  scope: Scope = if Purposes.of(allowed) is some(named) { :only(named) } else { :anything }
  Gift { title, amount, received_on: day(on), scope }
}

pub fn give(
  tess: TestClient,
  title: Title,
  amount: Amount,
  allowed: List<Purpose>,
  on: Str = "2027-02-01",
) -> Text {
  tess.send(Server.gifts.record(gift_of(title, amount, allowed, on)))
}

pub fn propose(
  trustee: TestClient,
  title: Title,
  cost: Amount,
  purpose: Purpose,
  beneficiaries: List<Text> = [],
) -> Text {
  trustee.send(Server.proposals.propose(Proposal { title, purpose, cost }, beneficiaries))
}
