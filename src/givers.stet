// The treasurer's confidential note of who gave a gift. Many people give on condition that nobody
// else knows, so nothing here goes in the minute book.
import calls { Edit }
import server/backend { User }
import server/private_rows { Private }
import ../share/wording { Note }
import ./access
import ./state { Giver, State }

export query note(user: User, db: State, gift_id: Text) -> Note { access.giver(db, user, gift_id) }

export mutation set_note(user: User, edit db: State, gift_id: Text, change: Edit<Note>) -> Note {
  // The note is copied nowhere that others can read.
  claim identical(db, State { ..old db, givers: db.givers })
  claim if succeeds { db.holds(user.id, :treasurer) }

  text = change.over(access.giver(db, user, gift_id))
  db.givers.put(gift_id, Private("treasurers", Giver { note: text }))
  text
}
