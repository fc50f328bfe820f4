// The admins' list of accounts. For anyone else the query is refused, and they get the error page.
import editing { Draft }
import extra/data_table
import widgets/dialog
import widgets/toasts
import ../../share/office { Office }
import ../../share/wording { listing }
import ../../src/people { Account, Naming }
import ./fields { Field, FormButtons, FormDialog }
import ./layout { Shell }

view PeopleScreen() at "/people" in Shell {
  live everyone = await Server.people.list()
  live columns = [
    data_table.column("name", "Name"),
    data_table.column("trustee", "Trustee", width: 120, has_data: false),
    data_table.column("treasurer", "Treasurer", width: 120, has_data: false),
    data_table.column("admin", "Admin", width: 120, has_data: false),
    data_table.actions_column("Actions", width: 270),
  ]
  live table =
    data_table.table(@everyone, it => it.id, @columns, default_sort: "name", is_paged: false)
  var is_inviting = false

  <title>"People"</title>
  <header>
    <hgroup>
      <h1>"People"</h1>
      <p>
        "Everyone here can read the book. Trustees propose and vote, and treasurers keep the money."
      </p>
    </hgroup>
    <button class="primary" on.click={@is_inviting = true}>"Invite someone"</button>
  </header>
  <data_table.Table table={@table} label="People">
    view cell(account, field) {
      match field {
        "name" => <Name account={account}/>
        "trustee" => <OfficeBox account={account} office={:trustee}/>
        "treasurer" => <OfficeBox account={account} office={:treasurer}/>
        "admin" => <AdminBox account={account}/>
        else => <Buttons account={account}/>
      }
    }
  </data_table.Table>
  <p class="muted">"An admin can demote or disable any other admin, including you."</p>
  if @is_inviting { <InviteDialog on.close={@is_inviting = false}/> }
}

view Name(account: Account) {
  <div class="person">
    <strong>"{account.name} "</strong>
    if account.standing is :invited { <span class="badge warning">"Invited"</span> }
    if account.standing is :disabled { <span class="badge">"Disabled"</span> }
    <div class="muted">{account.email}</div>
  </div>
}

view OfficeBox(account: Account, office: Office) {
  live saving = Server.people.set_office.pending_for(account.id)
  live is_held = if @saving is some(call) and call.office == office {
    call.is_held
  } else {
    account.offices.has(office)
  }

  <input
    type="checkbox"
    aria-label="{account.name} is a {office.name}"
    checked={@is_held}
    disabled={account.standing is :disabled}
    on.change={Server.people.set_office(account.id, office, checked)}
  />
}

view AdminBox(account: Account) {
  live role = Server.people.set_role.pending_for(account.id)?.role else account.role

  <input
    type="checkbox"
    aria-label="{account.name} is an admin"
    checked={@role is :admin}
    disabled={account.is_you}
    on.change={Server.people.set_role(account.id, if checked { :admin } else { :member })}
  />
}

view Buttons(account: Account) {
  var is_renaming = false

  fn disable() {
    detail = what_disabling_does(account)
    if await dialog.confirm("Disable {account.name}?", detail, "Disable", is_destructive: true) {
      await Server.people.set_disabled(account.id, true)
    }
  }

  <RowButton verb="Rename" account={account} on.click={@is_renaming = true}/>
  if account.standing is :invited {
    <RowButton verb="Remove" account={account} on.click={await Server.people.withdraw(account.id)}/>
  }
  if account.standing is :disabled {
    <RowButton
      verb="Enable"
      account={account}
      on.click={await Server.people.set_disabled(account.id, false)}
    />
  } else {
    <RowButton
      verb="Disable"
      account={account}
      disabled={account.is_you}
      on.click={await disable()}
    />
  }
  if @is_renaming {
    <RenameDialog account={account} on.close={@is_renaming = false}/>
  }
}

fn what_disabling_does(account: Account) -> Text {
  effect = if account.standing is :invited {
    "Their link will stop working, and they'll lose their offices."
  } else {
    "They'll be signed out and lose their offices. What they did stays in the book."
  }

  if account.named_on.is_empty() { return effect }
  titles = listing(account.named_on.map(it => "“{it}”"), "and")
  "{effect} They stay named as benefiting from {titles}. A new account for them would have to be named afresh."
}

view RowButton(verb: Str, account: Account, ...button) {
  <button class="ghost small" aria-label="{verb} {account.name}" ...>{verb}</button>
}

view RenameDialog(account: Account, on.close) {
  var draft = Draft.of(Naming { name: account.name })

  <FormDialog title="Change their name" on.close={on.close()}>
    <form
      edits={edit @draft}
      key={account.id}
      on.submit={
        await Server.people.rename(account.id, form)
        on.close()
      }
    >
      <Field label="Name" value={edit @draft.name} required autofocus/>
      <FormButtons submit="Save" on.cancel={on.close()}/>
    </form>
  </FormDialog>
}

view InviteDialog(on.close) {
  <FormDialog title="Send an invitation" on.close={on.close()}>
    <form
      on.submit={
        await Server.people.invite(form)
        toasts.show("They've been emailed a link, which works for a week.", kind: :success)
        on.close()
      }
    >
      <Field label="Their name" name="name" required autocomplete="off" autofocus/>
      <Field label="Their email" name="email" type="email" required autocomplete="off"/>
      <FormButtons submit="Send invitation" on.cancel={on.close()}/>
    </form>
  </FormDialog>
}
