// What the server saves. Rows are held in memory, and each change is synced to a log on disk before
// the reply is sent.
import time
import unicode
import server/members
import server/private_rows { Private }
import server/saved_state
import server/store
import ../share/gift { Gift }
import ../share/office { Office }
import ../share/proposal { Choice, Stage }
import ../share/scope { Purpose }
import ../share/tally { Verdict }
import ../share/wording { Note }
import ./minute { Minute, MinuteIndexes }
import ./money_rules
import ./purchase { Purchase, PurchaseIndexes }
import ./purchase_rules
import ./roles { Role }

// A form shows the message that follows each `where`.
pub type UserName = Text
  where not it.is_blank() and it.char_count() <= 100, "Enter a name of up to 100 characters."

// Capitals and extra spaces make no difference to a name.
pub fn name_key(name: Str) -> Text { unicode.name_key(unicode.words(name).join(" ")) }

pub data Person { name: UserName, offices: List<Office> = [] }

pub data SavedGift { details: Gift }

pub data Giver { note: Note }

pub type State {
  pub people: store.Table<Text, Person> = store.Table(),     // by account id
  pub purposes: store.Table<Text, Purpose> = store.Table(),  // by unicode.name_key
  pub gifts: store.Table<Text, SavedGift> = store.Table(),
  pub givers: store.Table<Text, Private<Giver>> = store.Table(),  // by gift id
  pub purchases: store.Table<Text, Purchase, store.InMemory, PurchaseIndexes> = store.Table(),
  pub minutes: store.Table<Text, Minute, store.InMemory, MinuteIndexes> = store.Table(),
}

pub State is store.Tables

pub const database = saved_state.Database<State>.new()

// Users sign in with an email address that they've shown is theirs. Their session is in a cookie.
pub const store_options: saved_state.Options = saved_state.Options {
  members: members.Options {
    token_transport: :cookie,
    names: :confirmed_emails,
    top_role: Role.admin.rank(),  // so that an admin who leaves can be removed by another
  },
}

pub fn State.holds(self, person_id: Str, office: Office) -> Bool {
  // The rules and the exports both call this, so only this claim would notice a mistake in it.
  claim result == (@people.get(person_id) is some(person) and person.offices.has(office))

  @people.get(person_id)?.offices.has(office) else false
}

pub fn State.name_of(self, person_id: Str) -> Text {
  @people.get(person_id)?.name else "Someone who never joined"
}

// An earlier release let two people share a name, and each of those may keep it.
pub fn State.may_be_called(self, person_id: Str, name: Str) -> Bool {
  claim result == (@is_called(person_id, name) or every id: Text { not @is_called(id, name) })

  @is_called(person_id, name) or not @people.all().keys().any(id => @is_called(id, name))
}

pub fn State.is_called(self, person_id: Str, name: Str) -> Bool {
  @people.get(person_id) is some(person) and name_key(person.name) == name_key(name)
}

pub fn State.has_purpose(self, purpose: Str) -> Bool {
  claim if result {
    any (_, saved) in @purposes.entries() { saved == purpose }
  }

  @purposes.get(unicode.name_key(purpose)) is some(saved) and saved == purpose
}

pub fn State.had_arrived(self, gift_id: Str, by: time.Date) -> Bool {
  claim result == (@gifts.row(gift_id) is some(gift) and gift.details.received_on <= by)

  @gifts.get(gift_id) is some(gift) and gift.details.received_on <= by
}

// The purposes that a gift or a purchase names.
pub fn State.purposes_in_use(self) -> Set<Purpose> {
  claim every purpose: Purpose {
    result.has(purpose)
      == ((any (_, purchase) in @purchases.entries() { purchase.proposal.purpose == purpose })
        or any (_, gift) in @gifts.entries() { gift.details.scope.named().has(purpose) })
  }

  bought = @purchases.all().values().map(it => it.proposal.purpose)
  Set.of(bought + @gifts.all().values().flat_map(it => it.details.scope.named()))
}

// By id, in the order that they were proposed.
pub fn State.purchases_at(self, stage: Stage) -> Map<Text, Purchase> {
  claim every id: Text {
    identical(
      result.get(id),
      if @purchases.row(id)?.stage == stage { @purchases.row(id) } else { none },
    )
  }

  @purchases.all_with_key(it => it.stage, stage.name).to_map()
}

// Those that are approved or part paid, by id, in the order that they were proposed.
pub fn State.payable_purchases(self) -> Map<Text, Purchase> {
  claim every id: Text {
    identical(
      result.get(id),
      if @purchases.row(id) is some(it) and it.stage.is_payable() {
        @purchases.row(id)
      } else {
        none
      },
    )
  }

  var found = @purchases.all().to_map()
  found.retain((_, it) => it.stage.is_payable())
  found
}

// Every increase that has been proposed to a purchase, by id, in the order that they were.
pub fn State.increases_of(self, purchase_id: Str) -> Map<Text, Purchase> {
  claim every id: Text {
    identical(
      result.get(id),
      if @purchases.row(id) is some(it) and it.increase_of == purchase_id {
        @purchases.row(id)
      } else {
        none
      },
    )
  }

  @purchases.all_with_key(it => it.increased, purchase_id).to_map()
}

pub fn State.may_vote(self, person_id: Str, purchase: Purchase) -> Bool {
  claim result
    == (@holds(person_id, :trustee) and every id in purchase.beneficiaries { id != person_id })

  @holds(person_id, :trustee) and not purchase.beneficiaries.has(person_id)
}

// The ids of those who may vote on it today.
pub fn State.voters(self, purchase: Purchase) -> List<Text> {
  claim every id: Text { result.has(id) == @may_vote(id, purchase) }
  claim result.all_distinct(id => id)
  claim result == @ids().filter(id => @may_vote(id, purchase))

  trustees_except(@people, purchase.beneficiaries)
}

fn trustees_except(people: store.Table<Text, Person>, left_out: [Text]) -> List<Text> {
  people.all()
    .keys()
    .filter(id => people.get(id)?.offices.has(:trustee) == true and not left_out.has(id))
}

spec fn State.ids(self) -> List<Text> { @people.entries().map(((id, _)) => id) }

// How many people may vote on it.
spec fn State.electors(self, purchase: Purchase) -> Int {
  @ids().count(id => @may_vote(id, purchase))
}

// How many of them have made this choice.
spec fn State.votes_for(self, purchase: Purchase, choice: Choice) -> Int {
  @ids().count(id => @has_chosen(id, purchase, choice))
}

spec fn State.has_chosen(self, person_id: Text, purchase: Purchase, choice: Choice) -> Bool {
  @may_vote(person_id, purchase) and purchase.votes.get(person_id) == some(choice)
}

// The store's rule of approval and the mutations both call this, so its claims count afresh.
pub fn State.verdict(self, purchase: Purchase) -> Verdict {
  spec in_favour = @votes_for(purchase, :in_favour)
  spec against = @votes_for(purchase, :against)
  claim (result is :carried) == (in_favour * 2 > @electors(purchase) and in_favour >= 2)
  claim (result is :lost) == (against * 2 >= @electors(purchase) and against >= 1)

  // Nobody spends alone, nor with the help of someone who benefits or isn't a trustee.
  claim if result is :carried {
    every one: Text {
      any other: Text { other != one and @has_chosen(other, purchase, :in_favour) }
    }
  }

  voters = @voters(purchase)
  prove every choice: Choice {
    voters.count(id => purchase.votes.get(id) == some(choice)) == @votes_for(purchase, choice)
  }

  spec backers = voters.filter(id => purchase.votes.get(id) == some(:in_favour))
  prove if backers.size >= 2 {
    backers[0] != backers[1]
      and @has_chosen(backers[0], purchase, :in_favour)
      and @has_chosen(backers[1], purchase, :in_favour)
  }

  purchase.tally(voters).verdict()
}

pub State is saved_state.Stored {
  keeps_members = true
  keeps_jobs = true
  staff_role = Role.admin.rank()

  // This runs after every change, whichever mutation made it. If a rule is broken, nothing is
  // saved. state.tests breaks each one on purpose.
  fn rules(before: State, after: State, edit tx: saved_state.Tx) {
    State { people, purposes, gifts, givers, purchases: _, minutes } = after

    // The first admin writes their own row as the server starts.
    people_by_admin = people.all_changes(before.people, (id, was, now) => {
      tx.role >= Role.admin.rank()
        or (id == tx.user_id and was is none and now?.offices.is_empty() == true)
    })

    kept_people =
      tx.keeps_rule("only an admin renames people or gives them an office", people_by_admin)
    proved require kept_people

    // This isn't an invariant, so that a book which already has two of a name still starts.
    kept_apart = tx.keeps_rule(
      "nobody is given a name that another person has",
      people.all_changes(before.people, (id, _, now) => {
        now is not some(person)
          or before.is_called(id, person.name)
          or people.all()
            .keys()
            .all(other => other == id or not after.is_called(other, person.name))
      }),
    )
    proved require kept_apart

    is_treasurer = before.holds(tx.user_id, :treasurer)
    kept_gifts = tx.keeps_rule(
      "only a treasurer changes the purposes and the gifts",
      purposes.all_changes(before.purposes, (_, _, _) => is_treasurer)
        and gifts.all_changes(before.gifts, (_, _, _) => is_treasurer)
        and givers.all_changes(before.givers, (_, _, _) => is_treasurer),
    )
    proved require kept_gifts

    kept_names = tx.keeps_rule(
      "a purpose is never renamed",
      purposes.all_changes(before.purposes, (_, was, now) => was is none or now is none),
    )
    proved require kept_names

    kept_minutes = tx.keeps_rule(
      "the minute book is only added to, by each person in their own name",
      minutes.all_changes(
        before.minutes,
        (_, was, now) => was is none and now?.author_id == tx.user_id,
      ),
    )
    proved require kept_minutes

    purchase_rules.hold(before, after, edit tx)

    // No mutation can trip the guards in money_rules.check.
    if not tx.skips_proof {
      proved require if money_rules.is_sound(before) { money_rules.is_sound(after) }
    }
  }

  // These are tested at each change, and on all the rows when a new release starts.
  fn invariants(before: State, after: State, edit checks: saved_state.Checks) {
    kept_used = checks.keeps_rule(
      "a purpose stays while a gift or a purchase names it",
      after.purposes.all_old_rows(before.purposes, was => not after.purposes_in_use().has(was)),
    )
    proved require kept_used

    kept_listed = checks.keeps_rule(
      "gifts and purchases only name purposes that are on the list",
      after.gifts.all_new_values(
        before.gifts,
        gift => gift.details.scope,
        scope => scope.named().all(purpose => after.has_purpose(purpose)),
      )
        and after.purchases.all_new_values(
          before.purchases,
          purchase => purchase.proposal.purpose,
          purpose => after.has_purpose(purpose),
        ),
    )
    proved require kept_listed

    kept_givers = checks.keeps_rule(
      "a note of who gave a gift goes when the gift does",
      after.gifts.all_changes(
        before.gifts,
        (id, _, now) => now is not none or not after.givers.has(id),
      )
        and after.givers.all_changes(
          before.givers,
          (id, _, now) => now is none or after.gifts.has(id),
        ),
    )
    proved require kept_givers

    money_rules.check(before, after, edit checks)
  }
}
