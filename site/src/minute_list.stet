// A run of entries from the minute book.
import avatar { Avatar }
import icons { Icon }
import ../../src/minute { Subject }
import ../../src/minutes { Entry }
import ./dates

// With `has_links`, each entry leads to what it's about.
pub view MinuteList(entries: List<Entry>, has_links: Bool = false) {
  if entries.is_empty() { <p class="empty">"Nothing has happened yet."</p> }
  <ol class="minutes">
    for entry in entries {
      <li>
        if entry.kind is :outcome {
          <span class="avatar outcome"><Icon name={icons.book_open}/></span>
        } else {
          <Avatar name={entry.author}/>
        }
        <div>
          match entry.kind {
            :act => <p><strong>{entry.author}</strong>" {entry.text}"</p>
            :comment => <p>
              <strong>{entry.author}</strong>" wrote: " <q class="written">{entry.text}</q>
            </p>
            :outcome => <p>{entry.text}</p>
          }
          <small class="muted">
            {dates.day_and_time(entry.at)}
            if has_links and entry.subject is some(subject) {
              " · " <SubjectLink subject={subject}/>
            }
          </small>
        </div>
      </li>
    }
  </ol>
}

view SubjectLink(subject: Subject) {
  match subject {
    :gift(id) => <a href="/gifts/{id}">"See the gift"</a>
    :purchase(id) => <a href="/purchases/{id}">"See the purchase"</a>
  }
}
