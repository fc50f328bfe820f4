// The purposes, which the treasurer keeps.
import icons { Icon }
import ../../share/money { pounds }
import ../../share/scope { Purpose }
import ../../src/account
import ../../src/purposes { Summary }
import ./layout { Shell }

const usual_purposes: List<Purpose> = ["Roof", "Music", "Children", "Mission", "Running costs"]

view PurposesScreen() at "/purposes" in Shell {
  live me = await Server.account.me()
  live summaries = await Server.purposes.summaries()
  live may_keep = @me.may.has(:keep_purposes)

  <title>"Purposes"</title>
  <hgroup>
    <h1>"Purposes"</h1>
    <p>
      "What gifts are given for. One gift may allow several, so spending on one can leave less for another."
    </p>
  </hgroup>
  if @may_keep { <NewPurposeForm existing={@summaries.map(it => it.name)}/> }
  if @summaries.is_empty() {
    <p class="empty">"The treasurer hasn't added any purposes yet."</p>
  }
  <ul class="purposes">
    for summary in @summaries { <PurposeCard summary={summary} may_keep={@may_keep}/> }
  </ul>
}

view PurposeCard(summary: Summary, may_keep: Bool) {
  <li class="card stack">
    <h2>{summary.name}</h2>
    <dl>
      <div class="available"><dt>"Could spend up to"</dt><dd>{pounds(summary.available)}</dd></div>
      <div><dt>"Set aside"</dt><dd>{pounds(summary.set_aside)}</dd></div>
      <div><dt>"Spent"</dt><dd>{pounds(summary.spent)}</dd></div>
    </dl>
    if may_keep and not summary.is_in_use {
      <button
        class="link"
        aria-label="Remove {summary.name}"
        on.click={await Server.purposes.remove(summary.name)}
      >
        "Remove"
      </button>
    }
  </li>
}

view NewPurposeForm(existing: List<Purpose>) {
  <form
    class="row"
    on.submit={
      await Server.purposes.add(form)
      form.reset()
    }
  >
    <div><input name="name" aria-label="New purpose" placeholder="New purpose" required/></div>
    <button class="primary">"Add"</button>
    if existing.size < usual_purposes.size {
      for name in usual_purposes if not existing.has(name) {
        <button
          type="button"
          class="ghost"
          aria-label="Add {name}"
          on.click={await Server.purposes.add(name)}
        >
          <Icon name={icons.plus}/>
          {name}
        </button>
      }
    }
  </form>
}
