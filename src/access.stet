// Who may do what. Exports ask these functions, and don't test the user themselves. Anyone who has
// signed in may read the book.
import calls
import server/backend { User }
import ../share/gift { Gift }
import ../share/office { Office }
import ./purchase { Purchase }
import ./roles
import ./state { State }

pub type Action = keep_purposes | keep_gifts | propose

table may(office: Office, action: Action) -> Bool {
  :treasurer | :keep_purposes or :keep_gifts => true
  :trustee   | :propose                      => true
  _          | _                             => false
}

table refusal(action: Action) -> Str {
  :keep_purposes => "Only a treasurer can change the purposes."
  :keep_gifts    => "Only a treasurer can record or change a gift."
  :propose       => "Only a trustee can propose a purchase."
}

fn is_permitted(db: State, user: User, action: Action) -> Bool {
  (db.holds(user.id, :trustee) and may(:trustee, action))
    or (db.holds(user.id, :treasurer) and may(:treasurer, action))
}

pub fn permit(db: State, user: User, action: Action) {
  if not is_permitted(db, user, action) { fail calls.forbidden(refusal(action)) }
}

// What the page needs to know to offer someone just what the server would allow.
pub data Viewer { name: Text, offices: List<Office>, may: List<Action>, is_admin: Bool }

pub fn viewer(db: State, user: User) -> Viewer {
  Viewer {
    name: db.name_of(user.id),
    offices: Office.all.filter(office => db.holds(user.id, office)),
    may: Action.all.filter(action => is_permitted(db, user, action)),
    is_admin: roles.with_rank(user.role) is :admin,
  }
}

pub fn gift(db: State, id: Str) -> Gift {
  db.gifts.get(id)?.details else fail calls.not_found("That gift isn't in the book.")
}

pub fn purchase(db: State, id: Str) -> Purchase {
  db.purchases.get(id) else fail calls.not_found("That purchase isn't in the book.")
}

pub fn check_purpose(db: State, purpose: Str) {
  if not db.has_purpose(purpose) {
    fail calls.invalid("{purpose} isn't on the list of purposes.")
  }
}
