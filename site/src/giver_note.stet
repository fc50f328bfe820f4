// The note of who gave a gift, which only a treasurer is shown.
import editing { Draft }
import icons { Icon }
import widgets/toasts
import ../../share/wording { Note }
import ../../src/givers

pub view GiverNote(gift_id: Text) {
  live saved = Server.givers.note(gift_id)

  <section>
    <h2>"Who gave it"</h2>
    if @saved is some(note) { <NoteForm gift_id={gift_id} note={note}/> }
  </section>
}

view NoteForm(gift_id: Text, note: Note) {
  var draft = Draft.of(note)

  <form
    edits={edit @draft}
    key={gift_id}
    data-never-store=""
    on.submit={
      await Server.givers.set_note(gift_id, form)
      toasts.show("The note has been saved.", kind: :success)
    }
  >
    <textarea
      aria-label="Who gave it"
      value={edit @draft}
      placeholder="Their name, address and Gift Aid"
    ></textarea>
    <div class="row">
      <button>"Save note"</button>
      <small class="muted"><Icon name={icons.lock}/>" Only treasurers see this."</small>
    </div>
  </form>
}
