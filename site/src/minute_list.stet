// A run of entries from the minute book.
import avatar { Avatar }
import locale
import ../../src/minutes { Entry }

pub view MinuteList(entries: List<Entry>) {
  if entries.is_empty() { <p class="empty">"Nothing has happened yet."</p> }
  <ol class="minutes">
    for entry in entries {
      <li>
        <Avatar name={entry.author}/>
        <div>
          <p><strong>{entry.author}</strong>" {entry.text}"</p>
          <small class="muted">{locale.date_time(entry.at, zone: "Europe/London")}</small>
        </div>
      </li>
    }
  </ol>
}
