// Writing in the minute book, and reading it back.
import server/backend { Tx, User }
import ./minute { Kind, Minute, Subject }
import ./state { State }

const page_size = 40

pub data Entry { key id: Text, at: Moment, author: Text, text: Text, subject: Subject?, kind: Kind }

// `next` is what to pass as `before` for the following page, if there is one.
pub data EntryPage { entries: List<Entry>, next: Text? }

pub fn write(
  edit db: State,
  edit tx: Tx,
  text: Str,
  subjects: List<Subject> = [],
  kind: Kind = :act,
) {
  db.minutes.insert(tx.new_id(), Minute {
    at: tx.now,
    author_id: tx.user_id,
    author_name: db.name_of(tx.user_id),
    text,
    subjects,
    kind,
  })
}

export query newest(_: User, db: State, before: Text?) -> EntryPage {
  newest_first = db.minutes.all().reversed()
  page = newest_first.page(before else "", page_size, (id, saved) => entry(db, id, saved))
  EntryPage { entries: page.items, next: page.next }
}

pub fn latest(db: State, count: Size) -> List<Entry> {
  db.minutes.all().reversed().limit(count).map(row => entry(db, row.key(), row.value()))
}

// The entries about one gift or purchase, oldest first.
pub fn about(db: State, subject_id: Str) -> List<Entry> {
  db.minutes
    .all_with_key(it => it.subject, subject_id)
    .map(row => entry(db, row.key(), row.value()))
}

fn entry(db: State, id: Str, saved: Minute) -> Entry {
  Entry {
    id,
    at: saved.at,
    author: saved.author_name else db.name_of(saved.author_id),
    text: saved.text,
    subject: saved.subjects.first(),
    kind: saved.kind,
  }
}
