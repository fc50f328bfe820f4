// The purposes that gifts are given for, and that purchases are made for.
import calls
import unicode
import server/backend { Tx, User }
import ../share/scope { Purpose }
import ./access
import ./minutes
import ./state { State }

export query names(_: User, db: State) -> List<Purpose> { db.purposes.all().values() }

export mutation add(user: User, edit db: State, edit tx: Tx, name: Purpose) {
  access.permit(db, user, :keep_purposes)
  purpose = Purpose.of(unicode.trim(name)) else fail calls.invalid("Name a purpose.", field: "name")
  key = unicode.name_key(purpose)
  if db.purposes.get(key) is some(existing) {
    fail calls.invalid("{existing} is already a purpose.", field: "name")
  }

  db.purposes.insert(key, purpose)
  minutes.write(edit db, edit tx, "added the purpose {purpose}.")
}

export mutation remove(user: User, edit db: State, edit tx: Tx, purpose: Purpose) {
  access.permit(db, user, :keep_purposes)
  if not db.has_purpose(purpose) { return }
  if is_in_use(db, purpose) {
    fail calls.invalid("{purpose} is in use, so it has to stay.")
  }

  db.purposes.remove(unicode.name_key(purpose))
  minutes.write(edit db, edit tx, "removed the purpose {purpose}.")
}

fn is_in_use(db: State, purpose: Purpose) -> Bool {
  db.gifts.all().values().any(gift => gift.details.scope is :only(named) and named.has(purpose))
    or db.purchases.all().values().any(it => it.proposal.purpose == purpose)
}
