// The pieces that forms are made of.
import widgets/dialog

// An input and its label. If what's typed is refused, Stet puts the reason after the label, inside
// the div.
pub view Field(label: Str, hint: Str = "", ...input) {
  <div>
    <label>{label} <input .../></label>
    if not hint.is_empty() { <small class="muted">{hint}</small> }
  </div>
}

pub view MoneyField(label: Str, ...input) {
  <div>
    <label>
      {label}
      <span class="input">
        <span aria-hidden="true">"£"</span>
        <input inputmode="decimal" autocomplete="off" required .../>
      </span>
    </label>
  </div>
}

pub view FormDialog(title: Str, on.close, children: view()) {
  <dialog.Dialog aria-label={title} on.close={on.close()}>
    <div class="stack">
      <h2>{title}</h2>
      children()
    </div>
  </dialog.Dialog>
}

pub view FormButtons(submit: Str, is_waiting: Bool = false, on.cancel) {
  <footer>
    <button class="primary" disabled={is_waiting}>{submit}</button>
    <button type="button" on.click={on.cancel()}>"Cancel"</button>
  </footer>
}
