// Who may do what. Exports ask these functions, and don't test the user themselves. Anyone who has
// signed in may read the book.
import calls
import server/backend { User }
import server/private_rows
import ../share/gift { Gift }
import ../share/office { Office }
import ../share/proposal { Stage }
import ../share/wording { Note }
import ./purchase { Purchase }
import ./roles
import ./state { State }

pub type Action = keep_purposes | keep_gifts | propose

table may(office: Office, action: Action) -> Bool {
  :treasurer | :keep_purposes or :keep_gifts => true
  :trustee   | :propose                      => true
  _          | _                             => false
}

table refusal(action: Action) -> Str {
  :keep_purposes => "Only a treasurer can change the purposes."
  :keep_gifts    => "Only a treasurer can record or change a gift."
  :propose       => "Only a trustee can propose a purchase."
}

fn is_permitted(db: State, user: User, action: Action) -> Bool {
  (db.holds(user.id, :trustee) and may(:trustee, action))
    or (db.holds(user.id, :treasurer) and may(:treasurer, action))
}

pub fn permit(db: State, user: User, action: Action) {
  if not is_permitted(db, user, action) { fail calls.forbidden(refusal(action)) }
}

// What the page needs to know to offer someone just what the server would allow.
pub data Viewer { name: Text, offices: List<Office>, may: List<Action>, is_admin: Bool }

pub fn viewer(db: State, user: User) -> Viewer {
  Viewer {
    name: db.name_of(user.id),
    offices: Office.all.filter(office => db.holds(user.id, office)),
    may: Action.all.filter(action => is_permitted(db, user, action)),
    is_admin: roles.with_rank(user.role) is :admin,
  }
}

pub fn gift(db: State, id: Str) -> Gift {
  db.gifts.get(id)?.details else fail calls.not_found("That gift isn't in the book.")
}

// This is the only way to look inside a note of who gave a gift.
pub fn giver(db: State, user: User, gift_id: Str) -> Note {
  claim if succeeds { db.holds(user.id, :treasurer) }

  if not db.holds(user.id, :treasurer) {
    fail calls.forbidden("Only a treasurer can see who gave a gift.")
  }

  _ = gift(db, gift_id)
  stored = db.givers.get(gift_id) else return ""
  stored.read(private_rows.read_as(stored.owner))?.note else panic("that's its owner")
}

pub fn purchase(db: State, id: Str) -> Purchase {
  db.purchases.get(id) else fail calls.not_found("That purchase isn't in the book.")
}

pub fn check_purpose(db: State, purpose: Str) {
  if not db.has_purpose(purpose) {
    fail calls.invalid("{purpose} isn't on the list of purposes.")
  }
}

// ## What may be done to a purchase

pub type Step =
  | vote
  | name_beneficiary
  | amend
  | withdraw
  | increase
  | pay
  | close
  | refund
  | comment

// Returns why `user` may not take this step, or none if they may. A purchase's screen asks this
// too, so it offers only what the server would allow.
pub fn step_refusal(db: State, user: User, saved: Purchase, step: Step) -> Str? {
  // The store's rules would all hold if everything were refused, so these say just who is let
  // through.
  claim if step is :vote {
    (result is none) == (saved.stage is :open and db.may_vote(user.id, saved))
  }

  claim if step is :increase {
    (result is none) == (saved.stage is :approved | :part_paid and db.holds(user.id, :trustee))
  }

  claim if step is :pay {
    (result is none) == (saved.stage is :approved | :part_paid and db.holds(user.id, :treasurer))
  }

  claim if step is :close {
    (result is none) == (saved.stage is :part_paid and db.holds(user.id, :treasurer))
  }

  claim if step is :refund {
    (result is none) == (saved.stage is :part_paid | :paid and db.holds(user.id, :treasurer))
  }

  if step is :refund and saved.stage is :approved { return "Nothing has been paid for this yet." }
  if step is :close and saved.stage is :approved { return "Nothing has been paid, so withdraw it." }
  if not is_in_time(step, saved.stage) { return wrong_stage(saved.stage) }
  (is_trustee, is_treasurer) = (db.holds(user.id, :trustee), db.holds(user.id, :treasurer))
  is_proposer = is_trustee and saved.proposer_id == user.id
  benefits = saved.beneficiaries.has(user.id)
  match step {
    :vote if not is_trustee => "Only a trustee can vote."
    :vote if benefits => "You're named as benefiting from this, so you can't vote on it."
    :name_beneficiary if not is_treasurer => "Only a treasurer can name someone else as benefiting."
    :amend if not is_proposer => "Only the trustee who proposed this can amend it."
    :withdraw if not is_treasurer and saved.stage is :approved =>
      "Only a treasurer can withdraw a purchase once it's approved."
    :withdraw if not is_treasurer and not is_proposer =>
      "Only its proposer or a treasurer can withdraw this."
    :comment if not is_trustee and not is_treasurer => "Only trustees and treasurers can comment."
    :increase if not is_trustee => "Only a trustee can propose an increase."
    :pay if not is_treasurer => "Only a treasurer can mark a bill as paid."
    :close if not is_treasurer => "Only a treasurer can close a purchase."
    :refund if not is_treasurer => "Only a treasurer can record a refund."
    else => none
  }
}

table is_in_time(step: Step, stage: Stage) -> Bool {
  :comment                       | _                        => true
  :vote or :name_beneficiary or :amend or :withdraw | :open => true
  :increase or :pay or :withdraw | :approved                => true
  :refund                        | :part_paid or :paid      => true
  :increase or :pay or :close    | :part_paid               => true
  _                              | _                        => false
}

table wrong_stage(stage: Stage) -> Str {
  :open                 => "This hasn't been approved yet."
  :approved or :granted => "This has already been approved."
  :part_paid            => "This has already been part paid."
  :paid                 => "This has already been paid."
  :declined             => "This has been declined."
  :withdrawn            => "This has been withdrawn."
}

pub fn purchase_to(db: State, user: User, id: Str, step: Step) -> Purchase {
  saved = purchase(db, id)
  if step_refusal(db, user, saved, step) is some(reason) { fail calls.forbidden(reason) }
  saved
}
