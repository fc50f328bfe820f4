// What admins do to people's accounts and offices. Admins can demote or disable each other, but not
// themselves, so one is always left.
//
// Nothing here sets a password or an address, since whoever can do that can vote as anyone. People
// choose their own passwords, by a link that's mailed to them.
import calls { Edit }
import fields
import server/backend { After, Staff, Tx }
import server/members
import server/password_reset
import ../share/office { Office }
import ./account_mail
import ./interests
import ./minutes
import ./roles { Role }
import ./state { database, name_key, Person, State }

pub type UserName = state.UserName

// If the role went to whoever joined first, a stranger could take over a new server. If no admin
// can sign in, a new ADMIN_EMAIL adds another, who can then disable the old ones.
pub fn add_first_admin() {
  members.add_admin_from_env_with(
    "ADMIN_EMAIL",
    "ADMIN_PASSWORD",
    database,
    Role.admin.rank(),
    (draft, admin) => {
      draft.state.people.insert(admin.id, Person { name: free_admin_name(draft.state, admin.id) })
    },
  )
}

fn free_admin_name(db: State, id: Str) -> UserName {
  claim db.may_be_called(id, result)

  var name: UserName = "Admin", number = 1
  while not db.may_be_called(id, name) {
    number += 1
    name = "Admin {number}"
  }

  name
}

pub type Standing = invited | active | disabled

pub data Account {
  key id: Text,
  name: UserName,
  email: Text,
  offices: List<Office>,
  role: Role,
  standing: Standing,
  is_you: Bool,
  named_on: List<Text>,  // the titles of purchases that are open, or could still be increased
}

pub Account is fields.Fields

export query list(admin: Staff) -> List<Account> {
  named_on = interests.still_counting(database.state())
  database.members().list().items.map(member => {
    person = saved_person(database.state(), member.id)
    Account {
      id: member.id,
      name: person.name,
      email: member.name,
      offices: person.offices,
      role: roles.with_rank(member.role),
      standing: if member.disabled {
        :disabled
      } else if member.invited {
        :invited
      } else {
        :active
      },
      is_you: member.id == admin.id,
      named_on: named_on.get(member.id) else [],
    }
  })
}

fn saved_person(db: State, id: Str) -> Person {
  db.people.get(id) else fail calls.not_found("That person is no longer on the list.")
}

// Adds a member, and mails them a link. Until they've used it, inviting them again by the same name
// sends a new one.
//
// Checking the mail settings needs a port, which a transaction can't use. So this returns `After`,
// and Invitation's `save` is the transaction.
export mutation invite(_: Staff, name: UserName, email: Text) -> After<Invitation, ()> {
  account_mail.check_can_send()
  After(Invitation { name, email })
}

data Invitation { name: UserName, email: Text }

Invitation is backend.Change {
  fn save(self, admin: Staff, edit db: State, edit tx: Tx) {
    // Nobody gets another's place or offices. Everyone is still who they were, and a newcomer has
    // no office.
    claim if succeeds {
      every id: Text {
        match (old db).people.row(id) {
          some(was) => db.people.row(id) is some(now)
            and name_key(now.name) == name_key(was.name)
            and now.offices == was.offices
          none => db.people.row(id) is not some(added) or added.offices.is_empty()
        }
      }
    }

    member = password_reset.invite(edit tx, @email, members.as_staff(admin), database)
    check_name(db, member.id, @name)
    if not db.people.has(member.id) {
      db.people.insert(member.id, Person { name: @name })
    } else if db.is_called(member.id, @name) {
      change_name(edit db, edit tx, member.id, @name)
    } else {
      // Failing undoes the new link too, so theirs still works.
      fail calls.invalid(
        "{db.name_of(member.id)}'s invitation has that address. Use another, or Rename if it's the same person.",
        field: "email",
      )
    }

    minutes.write(edit db, edit tx, "invited {@name}.")
  }
}

// Removes someone who hasn't accepted, which ends their link and frees their address.
export mutation withdraw(admin: Staff, edit db: State, edit tx: Tx, id: Text) {
  check_not_named(db, id)
  members.withdraw_invitation(edit tx, id, members.as_staff(admin), database)
  minutes.write(edit db, edit tx, "withdrew the invitation to {db.name_of(id)}.")
  db.people.remove(id)
}

// Invited again, they'd have a new account, which wouldn't be named and so could vote.
fn check_not_named(db: State, id: Str) {
  // This only picks the words, since whatever is open is one of the purchases that still count, or
  // an increase of one.
  if db.purchases_at(:open).values().first_where(it => it.beneficiaries.has(id)) is some(open) {
    fail calls.invalid(
      "They're named as benefiting from “{open.title()}”. Remove them once that's decided."
    )
  }

  if interests.still_counting(db).get(id)?.first() is some(title) {
    fail calls.invalid(
      "They're named as benefiting from “{title}”, which could still be increased. Remove them once it's paid."
    )
  }
}

// It's a record so that a refusal has a field to be shown at.
pub data Naming { name: UserName }

export mutation rename(
  _: Staff,
  edit db: State,
  edit tx: Tx,
  id: Text,
  change: Edit<Naming>,
) -> Naming {
  naming = change.over(Naming { name: saved_person(db, id).name })
  change_name(edit db, edit tx, id, naming.name)
  naming
}

fn change_name(edit db: State, edit tx: Tx, id: Str, name: UserName) {
  person = saved_person(db, id)
  if name == person.name { return }
  check_name(db, id, name)

  // This comes first, so that an admin who renames themselves signs it with their old name.
  minutes.write(edit db, edit tx, "changed the name {person.name} to {name}.")
  db.people.put(id, Person { ..person, name })
}

fn check_name(db: State, id: Str, name: UserName) {
  if not db.may_be_called(id, name) {
    fail calls.invalid(
      "Someone else has that name. Add something that tells them apart.",
      field: "name",
    )
  }
}

export mutation set_office(
  _: Staff,
  edit db: State,
  edit tx: Tx,
  id: Text,
  office: Office,
  is_held: Bool,
) {
  if is_held and tx.members.get(id)?.disabled == true {
    fail calls.invalid("Their account is disabled. Enable it before you give them an office.")
  }

  change_office(edit db, edit tx, id, office, is_held)
}

fn change_office(edit db: State, edit tx: Tx, id: Str, office: Office, is_held: Bool) {
  var person = saved_person(db, id)
  if person.offices.has(office) == is_held { return }
  if is_held {
    person.offices.push(office)
    minutes.write(edit db, edit tx, "made {person.name} a {office.name}.")
  } else {
    person.offices.retain(it => it != office)
    minutes.write(edit db, edit tx, "took {person.name} off the list of {office.name}s.")
  }

  db.people.put(id, person)
}

export mutation set_role(admin: Staff, edit db: State, edit tx: Tx, id: Text, role: Role) {
  if tx.members.get(id)?.role == role.rank() { return }
  members.set_role(edit tx, id, role.rank(), members.as_staff(admin), database)
  name = db.name_of(id)
  text = if role is :admin {
    "made {name} an admin."
  } else {
    "took {name} off the list of admins."
  }

  minutes.write(edit db, edit tx, text)
}

// For someone who has left, or whose invitation went astray. They're signed out, any link of theirs
// ends for good, and they lose their offices so that no vote waits for them. What they did stays in
// the book.
export mutation set_disabled(
  admin: Staff,
  edit db: State,
  edit tx: Tx,
  id: Text,
  is_disabled: Bool,
) {
  if tx.members.get(id)?.disabled == is_disabled { return }
  if is_disabled {
    members.disable(edit tx, id, members.as_staff(admin), database)
    minutes.write(edit db, edit tx, "disabled {db.name_of(id)}'s account.")
    for office in Office.all { change_office(edit db, edit tx, id, office, false) }
  } else {
    members.enable(edit tx, id, members.as_staff(admin), database)
    minutes.write(edit db, edit tx, "enabled {db.name_of(id)}'s account.")
  }
}
