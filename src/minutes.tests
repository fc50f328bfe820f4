import calls { Edit }
import test_tabs { css }
import server/scenarios
import ./account { signed_in }
import ./main { play }
import ./people { id_of, joined }

test "any member can read who was given an office, newest first" with scenarios, test_tabs {
  play(() => {
    (max, _) = (joined("Max"), joined("Ann", [:trustee]))
    signed_in("admin").send(Server.people.set_role(id_of("Ann"), :admin))
    signed_in("admin").send(Server.people.set_disabled(id_of("Ann"), true))
    expect max.open_tab("/minutes").texts(css(".minutes p")) == [
      "Admin took Ann off the list of trustees.",
      "Admin made Ann an admin.",
      "Admin made Ann a trustee.",
      "Admin invited Ann.",
      "Admin invited Max.",
    ]
  })
}

test "an admin who takes another name doesn't pass their earlier acts off as that person's"
    with scenarios, test_tabs {
  play(() => {
    (max, admin) = (joined("Max", [:treasurer]), signed_in("admin"))
    _ = admin.send(Server.people.rename(id_of("Admin"), Edit.of("Admin", "Max")))
    expect max.open_tab("/minutes").texts(css(".minutes p")) == [
      "Admin changed the name Admin to Max.",
      "Admin made Max a treasurer.",
      "Admin invited Max.",
    ]
  })
}

test "any member can read who was shut out, let back in, or invited under a new name"
    with scenarios {
  play(() => {
    (max, _, admin) = (joined("Max"), joined("Ann"), signed_in("admin"))
    for is_disabled in [true, true, false] {
      admin.send(Server.people.set_disabled(id_of("Ann"), is_disabled))
    }

    for name in ["Di", "Zed"] { admin.send(Server.people.invite(name, "di@example.com")) }
    expect max.send(Server.minutes.newest(none)).entries.reversed().map(it => it.text)[2..] == [
      "disabled Ann's account.",
      "enabled Ann's account.",
      "invited Di.",
      "changed the name Di to Zed.",
      "invited Zed.",
    ]
  })
}

test "the second page starts where the first one ends" with scenarios {
  play(() => {
    (max, admin, id) = (joined("Max"), signed_in("admin"), id_of("Max"))
    for turn in 0..page_size {
      admin.send(Server.people.set_office(id, :trustee, turn % 2 == 0))
    }

    first = max.send(Server.minutes.newest(none))
    second = max.send(Server.minutes.newest(first.next))
    expect first.entries.size == page_size and second.next is none
    expect second.entries.map(it => it.text) == ["invited Max."]
  })
}
