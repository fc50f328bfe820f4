// The purposes that gifts are given for, and that purchases are made for.
import calls
import unicode
import server/backend { Tx, User }
import ../share/money { Pounds }
import ../share/scope { Purpose }
import ./access
import ./book { Book }
import ./minutes
import ./state { State }

export query names(_: User, db: State) -> List<Purpose> { db.purposes.all().values() }

// `available` is the most that a new purchase could cost. Purposes share gifts, so it doesn't add
// up across them.
pub data Summary {
  key name: Purpose,
  available: Pounds,
  set_aside: Pounds,
  spent: Pounds,
  is_in_use: Bool,
}

export query summaries(_: User, db: State) -> List<Summary> {
  (book, used) = (Book.of(db), db.purposes_in_use())
  purchases = db.purchases.all().values()
  db.purposes.all().values().map(name => Summary {
    name,
    available: book.available_for(name),
    set_aside: book.commitments.filter(it => it.purpose == name).sum(it => it.due),
    spent: purchases.filter(it => it.proposal.purpose == name).sum(it => it.spent()),
    is_in_use: used.has(name),
  })
}

export mutation add(user: User, edit db: State, edit tx: Tx, name: Purpose) {
  access.permit(db, user, :keep_purposes)
  purpose = Purpose.of(unicode.trim(name)) else fail calls.invalid("Name a purpose.", field: "name")
  key = unicode.name_key(purpose)
  if db.purposes.get(key) is some(existing) {
    fail calls.invalid("{existing} is already a purpose.", field: "name")
  }

  db.purposes.insert(key, purpose)
  minutes.write(edit db, edit tx, "added the purpose {purpose}.")
}

export mutation remove(user: User, edit db: State, edit tx: Tx, purpose: Purpose) {
  access.permit(db, user, :keep_purposes)
  if not db.has_purpose(purpose) { return }
  if db.purposes_in_use().has(purpose) {
    fail calls.invalid("{purpose} is in use, so it has to stay.")
  }

  db.purposes.remove(unicode.name_key(purpose))
  minutes.write(edit db, edit tx, "removed the purpose {purpose}.")
}
