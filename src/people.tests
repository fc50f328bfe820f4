import test_tabs { open_tab }
import server/scenarios { TestClient, anonymous, checkpoint }
import ./account { mailed_code, signed_in }
import ./main { play }
import ./people
import ./reset
import ./scenes { propose, treasurer }

// Returns someone whom the admin has invited and given these offices.
pub fn joined(name: Str, offices: [Office] = []) -> TestClient {
  (admin, since) = (signed_in("admin"), checkpoint())
  login = name.lower_ascii().cut(' ').0.utf8_lossy()
  admin.send(Server.people.invite(name, "{login}@example.com"))
  anonymous().send(Server.reset.set_password(mailed_code(login, since), "a-password"))
  for office in offices {
    admin.send(Server.people.set_office(id_of(name), office, true))
  }

  signed_in(login)
}

pub fn id_of(name: Str) -> Text {
  everyone = signed_in("admin").send(Server.people.list())
  copy (everyone.first_where(it => it.name == name) else panic("not listed")).id
}

test "an admin invites someone, appoints and renames them, and then disables them"
    with scenarios, test_tabs {
  play(() => {
    (office, since) = (signed_in("admin").open_tab("/"), checkpoint())
    office.click("People")
    office.click("Invite someone")
    office.type("Their name", "Ann")
    office.type("Their email", "ann@example.com")
    office.click("Send invitation")
    anonymous().send(Server.reset.set_password(mailed_code("ann", since), "a-password"))

    ann = signed_in("ann")
    office.click("Ann is a trustee")
    office.click("Ann is a treasurer")
    office.click("Ann is an admin")
    expect ann.send(Server.account.me()).offices == [:trustee, :treasurer]
    expect ann.send(Server.people.list()).size == 2

    office.click("Ann is an admin")
    office.click("Ann is a trustee")
    expect ann.send(Server.people.list()) fails e and e.kind is :forbidden
    expect ann.send(Server.account.me()).offices == [:treasurer]

    office.click("Rename Ann")
    office.type("Name", "Ann Pugh")
    office.click("Save")
    office.click("Disable Ann Pugh")
    office.click("Disable")
    expect ann.send(Server.account.me()) fails e and e.kind is :signed_out
    expect not office.is_checked("Ann Pugh is a treasurer")
  })
}

test "someone who is disabled can't be given an office" with scenarios {
  play(() => {
    (_, admin) = (joined("Ann"), signed_in("admin"))
    admin.send(Server.people.set_disabled(id_of("Ann"), true))
    expect admin.send(Server.people.set_office(id_of("Ann"), :trustee, true)) fails e
      and e.message.contains("Their account is disabled")
  })
}

test "an admin can disable another, even the first, but not themselves" with scenarios {
  play(() => {
    (ann, first) = (joined("Ann"), signed_in("admin"))
    (ann_id, first_id) = (id_of("Ann"), id_of("Admin"))
    first.send(Server.people.set_role(ann_id, :admin))
    ann.send(Server.people.set_disabled(first_id, true))
    expect first.send(Server.people.list()) fails e and e.kind is :signed_out
    expect ann.send(Server.people.set_disabled(ann_id, true)) fails e and e.kind is :forbidden
  })
}

test "someone can't shed being named as benefiting by being invited afresh" with scenarios {
  play(() => {
    (admin, _, ann) = (signed_in("admin"), treasurer(), joined("Ann", [:trustee]))
    admin.send(Server.people.invite("Bo", "bo@example.com"))
    _ = propose(ann, "Slates", 80, "Roof", [id_of("Bo")])
    expect admin.send(Server.people.withdraw(id_of("Bo"))) fails e
      and e.message.contains("named as benefiting")
  })
}
