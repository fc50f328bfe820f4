// A run of entries from the minute book.
import avatar { Avatar }
import ../../src/minutes { Entry }
import ./dates

pub view MinuteList(entries: List<Entry>) {
  if entries.is_empty() { <p class="empty">"Nothing has happened yet."</p> }
  <ol class="minutes">
    for entry in entries {
      <li>
        <Avatar name={entry.author}/>
        <div>
          <p><strong>{entry.author}</strong>" {entry.text}"</p>
          <small class="muted">{dates.day_and_time(entry.at)}</small>
        </div>
      </li>
    }
  </ol>
}
