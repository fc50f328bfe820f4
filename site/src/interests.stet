// Naming a trustee as benefiting from a purchase that has already been proposed.
import widgets/dialog
import ../../src/account
import ../../src/ballot { Seat }
import ../../src/purchases { PurchasePage }
import ../../src/votes
import ./fields { FormButtons, FormDialog }

pub view InterestButtons(page: PurchasePage) {
  live voters = page.ballot.seats.filter(seat => seat.position is not :benefits)
  live may_name = page.may.has(:name_beneficiary) and not @voters.is_empty()
  var is_naming = false

  fn declare() {
    detail =
      "You won't be able to vote on it, and any vote of yours is struck out. This can't be undone."
    if await dialog.confirm("Would you benefit from this?", detail, "Declare my interest") {
      await Server.votes.declare_interest(page.id)
    }
  }

  if page.may.has(:vote) or @may_name {
    <div class="row">
      if page.may.has(:vote) {
        <button class="link" on.click={await declare()}>"I would benefit from this"</button>
      }
      if @may_name {
        <button class="link" on.click={@is_naming = true}>"Name a trustee who benefits"</button>
      }
    </div>
  }
  if @is_naming {
    <NameDialog id={page.id} voters={@voters} on.close={@is_naming = false}/>
  }
}

view NameDialog(id: Text, voters: List<Seat>, on.close) {
  <FormDialog title="Who would benefit?" on.close={on.close()}>
    <form
      on.submit={
        await Server.votes.name_beneficiary(id, form)
        on.close()
      }
    >
      <label>
        "Trustee"
        <select name="person_id" required>
          <option value="">"Choose…"</option>
          for seat in voters { <option value={seat.person_id}>{seat.name}</option> }
        </select>
      </label>
      <p class="muted">
        "They won't be able to vote on it, and any vote of theirs is struck out. This can't be undone."
      </p>
      <FormButtons submit="Name them" on.cancel={on.close()}/>
    </form>
  </FormDialog>
}
