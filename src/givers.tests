import test_tabs { css }
import server/scenarios
import ./account { signed_in }
import ./main { play }
import ./people { id_of, joined }
import ./scenes { give, treasurer }

test "only a treasurer sees who gave a gift, and only while they are one"
    with scenarios, test_tabs {
  play(() => {
    (tess, ann, admin) = (treasurer(), joined("Ann", [:trustee]), signed_in("admin"))
    id = give(tess, "A friend of the chapel", 500, ["Roof"])
    tab = tess.open_tab("/gifts/{id}")
    tab.type(css("textarea"), "Mr Hezekiah Lumb")
    tab.click("Save note")
    expect tess.send(Server.givers.note(id)) == "Mr Hezekiah Lumb"
    expect not ann.open_tab("/gifts/{id}").is_visible("Who gave it")

    admin.send(Server.people.set_office(id_of("Tess"), :treasurer, false))
    for person in [tess, ann, admin] {
      expect person.send(Server.givers.note(id)) fails e and e.kind is :forbidden
      expect person.send(Server.givers.set_note(id, Edit.of("", "Me"))) fails e
        and e.kind is :forbidden
    }
  })
}
