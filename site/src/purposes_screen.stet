// The purposes, which the treasurer keeps.
import icons { Icon }
import ../../share/scope { Purpose }
import ../../src/account
import ../../src/purposes
import ./layout { Shell }

const usual_purposes: List<Purpose> = ["Roof", "Music", "Children", "Mission", "Running costs"]

view PurposesScreen() at "/purposes" in Shell {
  live me = await Server.account.me()
  live names = await Server.purposes.names()
  live may_keep = @me.may.has(:keep_purposes)

  <title>"Purposes"</title>
  <hgroup>
    <h1>"Purposes"</h1>
    <p>"What gifts are given for. Each purchase is for one of these."</p>
  </hgroup>
  if @may_keep { <NewPurposeForm existing={@names}/> }
  if @names.is_empty() {
    <p class="empty">"The treasurer hasn't added any purposes yet."</p>
  }
  <ul class="purposes">
    for name in @names {
      <li class="card stack">
        <h2>{name}</h2>
        if @may_keep {
          <button
            class="link"
            aria-label="Remove {name}"
            on.click={await Server.purposes.remove(name)}
          >
            "Remove"
          </button>
        }
      </li>
    }
  </ul>
}

view NewPurposeForm(existing: List<Purpose>) {
  <form
    class="row"
    on.submit={
      await Server.purposes.add(form)
      form.reset()
    }
  >
    <div><input name="name" aria-label="New purpose" placeholder="New purpose" required/></div>
    <button class="primary">"Add"</button>
    if existing.size < usual_purposes.size {
      for name in usual_purposes if not existing.has(name) {
        <button
          type="button"
          class="ghost"
          aria-label="Add {name}"
          on.click={await Server.purposes.add(name)}
        >
          <Icon name={icons.plus}/>
          {name}
        </button>
      }
    }
  </form>
}
