import test_tabs { css }
import server/scenarios { TestClient }
import ../share/office { Office }
import ./account { signed_in }
import ./main { play }
import ./people { Account, id_of, joined, rename_to, renaming, UserName }
import ./roles { Role }

test "any member can read who was given an office, newest first" with scenarios, test_tabs {
  play(() => {
    (max, _) = (joined("Max"), joined("Ann", [:trustee]))
    signed_in("admin").send(Server.people.set_role(id_of("Ann"), :admin))
    signed_in("admin").send(Server.people.set_disabled(id_of("Ann"), true))
    expect max.open_tab("/minutes").texts(css(".minutes p")) == [
      "Admin took Ann off the list of trustees.",
      "Admin disabled Ann's account.",
      "Admin made Ann an admin.",
      "Admin made Ann a trustee.",
      "Admin invited Ann.",
      "Admin invited Max.",
    ]
  })
}

test "an admin who takes another name doesn't pass their earlier acts off as that person's"
    with scenarios, test_tabs {
  play(() => {
    (max, admin) = (joined("Max", [:treasurer]), signed_in("admin"))
    rename_to(admin, "Max", "Max B")
    rename_to(admin, "Admin", "Max")
    expect max.open_tab("/minutes").texts(css(".minutes p")) == [
      "Admin changed the name Admin to Max.",
      "Admin changed the name Max to Max B.",
      "Admin made Max a treasurer.",
      "Admin invited Max.",
    ]
  })
}

test "any member can read who was shut out, let back in, or invited with other capitals"
    with scenarios {
  play(() => {
    (max, _, admin) = (joined("Max"), joined("Ann"), signed_in("admin"))
    for is_disabled in [true, true, false] {
      admin.send(Server.people.set_disabled(id_of("Ann"), is_disabled))
    }

    for name in ["Di", "DI"] { admin.send(Server.people.invite(name, "di@example.com")) }
    expect max.send(Server.minutes.newest(none)).entries.reversed().map(it => it.text)[2..] == [
      "disabled Ann's account.",
      "enabled Ann's account.",
      "invited Di.",
      "changed the name Di to DI.",
      "invited DI.",
    ]
  })
}

table Name | label: UserName {
  ann      | "Ann"
  bo       | "Bo"
  di       | "Di"
}

type AdminAct =
  | invite(Name)
  | withdraw
  | rename(Name)
  | set_office(Office, Bool)
  | set_role(Role)
  | set_disabled(Bool)

// Some of these are refused, such as an admin's disabling themselves.
fn attempt(admin: TestClient, act: AdminAct, person: Account) {
  _ = match act {
    :invite(name) => admin.post_call(Server.people.invite(name.label, "di@example.com"))
    :withdraw => admin.post_call(Server.people.withdraw(person.id))
    :rename(name) =>
      admin.post_call(Server.people.rename(person.id, renaming(person.name, name.label)))
    :set_office(office, is_held) =>
      admin.post_call(Server.people.set_office(person.id, office, is_held))
    :set_role(role) => admin.post_call(Server.people.set_role(person.id, role))
    :set_disabled(is_disabled) =>
      admin.post_call(Server.people.set_disabled(person.id, is_disabled))
  }
}

test "whatever an admin does to someone is minuted under both their names, and no entry changes" (
  acts: [(AdminAct, u8); 12],
) with scenarios {
  set_time_limit(2m)
  play(() => {
    (_, admin) = (joined("Cy", [:trustee]), signed_in("admin"))
    admin.send(Server.people.invite("Di", "di@example.com"))
    for (act, pick) in acts {
      everyone = admin.send(Server.people.list())
      earlier = admin.send(Server.minutes.newest(none)).entries
      attempt(admin, act, everyone[pick % everyone.size])

      entries = admin.send(Server.minutes.newest(none)).entries
      added = entries[..entries.size - earlier.size]
      expect entries[added.size..] == earlier
      expect added.all(it => it.author == everyone.first_where(one => one.is_you)?.name)
      afterwards = admin.send(Server.people.list())
      for person in everyone.filter(it => not afterwards.has(it)) {
        expect added.any(it => it.text.contains(person.name))
      }
    }
  })
}

test "the second page starts where the first one ends" with scenarios {
  play(() => {
    (max, admin, id) = (joined("Max"), signed_in("admin"), id_of("Max"))
    for turn in 0..page_size {
      admin.send(Server.people.set_office(id, :trustee, turn % 2 == 0))
    }

    first = max.send(Server.minutes.newest(none))
    second = max.send(Server.minutes.newest(first.next))
    expect first.entries.size == page_size and second.next is none
    expect second.entries.map(it => it.text) == ["invited Max."]
  })
}
