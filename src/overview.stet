// The first screen: where the money stands, and what's waiting to be done.
import server/backend { User }
import ../share/gift { Balance }
import ../share/money { Pounds }
import ../share/office { Office }
import ../share/proposal { Proposal }
import ../share/tally { Tally }
import ./balances
import ./book { Book, Commitment }
import ./minutes { Entry }
import ./state { State }

pub data OpenVote {
  key id: Text,
  title: Text,
  proposal: Proposal,
  tally: Tally,
  short_by: Pounds,
  awaits_you: Bool,
}

// One that's approved or part paid. `cost` is what's left to pay, and keeps its name because the
// call sends it, as does `Overview.bills`.
pub data UnpaidPurchase { key id: Text, title: Text, purpose: Text, cost: Pounds }

// What a new chapel has to do before it can approve anything.
pub type Chore = appoint_treasurer | appoint_trustees | add_purposes | record_gift

pub data Overview {
  balance: Balance,
  votes: List<OpenVote>,
  bills: List<UnpaidPurchase>,
  latest: List<Entry>,
  chores: List<Chore>,
}

export query get(user: User, db: State) -> Overview {
  claim succeeds and every vote in result.votes {
    db.purchases.row(vote.id)?.proposal == vote.proposal
      and (vote.short_by == 0) == Book.of(db).can_afford(Commitment(vote.id, vote.proposal))
  }

  book = Book.of(db)
  gifts = balances.of_each_gift(db).values()
  Overview {
    balance: Balance {
      given: gifts.sum(it => it.given),
      spent: gifts.sum(it => it.spent),
      set_aside: gifts.sum(it => it.set_aside),
    },
    votes: open_votes(db, book, user.id),
    bills: book.commitments.map(it => UnpaidPurchase {
      id: it.purchase_id,
      title: it.title,
      purpose: it.purpose,
      cost: it.due,
    }),
    latest: minutes.latest(db, 5),
    chores: Chore.all.filter(chore => not is_done(db, chore)),
  }
}

fn open_votes(db: State, book: Book, viewer_id: Str) -> List<OpenVote> {
  claim every vote in result { db.purchases.row(vote.id)?.proposal == vote.proposal }
  claim every vote in result {
    (vote.short_by == 0) == book.can_afford(Commitment(vote.id, vote.proposal))
  }

  db.purchases_at(:open).map((id, purchase) => OpenVote {
    id,
    title: purchase.title(),
    proposal: purchase.proposal,
    tally: purchase.tally(db.voters(purchase)),
    short_by: book.short_by(Commitment(id, purchase.proposal)),
    awaits_you: db.may_vote(viewer_id, purchase) and not purchase.votes.has(viewer_id),
  })
}

fn is_done(db: State, chore: Chore) -> Bool {
  match chore {
    :appoint_treasurer => holders(db, :treasurer) >= 1
    :appoint_trustees => holders(db, :trustee) >= 2
    :add_purposes => db.purposes.size() > 0
    :record_gift => db.gifts.size() > 0
  }
}

fn holders(db: State, office: Office) -> Int {
  db.people.all().values().count(it => it.offices.has(office))
}
