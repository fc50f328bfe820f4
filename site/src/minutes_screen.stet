// Everything that has been done, newest first.
import ./layout { Shell }
import ./minute_list { MinuteList }
import ../../src/minutes

view MinutesScreen(before: Text? = none) at "/minutes" in Shell {
  live page = await Server.minutes.newest(before)

  <title>"Minute book"</title>
  <hgroup>
    <h1>"Minute book"</h1>
    <p>"Who did what, and when. Nothing here can be changed or removed."</p>
  </hgroup>
  <MinuteList entries={@page.entries} has_links={true}/>
  <div class="row">
    if before is not none { <a href="/minutes">"Newest entries"</a> }
    if @page.next is some(next) {
      <a href="/minutes?before={next}" class="end">"Older entries"</a>
    }
  </div>
}
