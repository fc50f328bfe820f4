// Scenes run the real main on a simulated network, disk and clock.
import server/members
import server/scenarios { run_command, start }
import server/store
import ./account { signed_in }
import ./people { rename_to, renaming }
import ./purchase { save_a_one_payment_book }
import ./purchases
import ./sample { busy_chapel, roof_begun }  // so that stet eval has them
import ./scenes { approved, give, treasurer }
import ./state { Person }

// Starts the server and runs a scene. Put any settings that the server needs here, as in "LIMIT=5".
pub fn play(scene: fn()) {
  settings: [Str] = [
    "ADMIN_EMAIL=admin@example.com",
    "ADMIN_PASSWORD=a-password",
    "SMTP={scenarios.mail_relay_address("smtp")}",
    "MAIL_FROM=app@example.com",
    "SITE_URL=https://app.example",
  ]

  scenarios.run(main, settings: settings, other_programs: earlier_release, scene)
}

// A book from before names had to differ.
type EarlierState { people: store.Table<Text, Person> = store.Table() }

EarlierState is store.Tables

EarlierState is saved_state.Stored {
  keeps_members = true
  keeps_jobs = true

  fn rules(_before: EarlierState, _after: EarlierState, edit _tx: saved_state.Tx) {}
}

fn earlier_release(name: Str) -> u8 {
  (if name == "one payment" {
    save_a_one_payment_book()
  } else {
    add_a_trustee_called_john()
  }) catch e {
    panic("{e}")
  }

  0
}

fn add_a_trustee_called_john() {
  earlier = saved_state.Database<EarlierState>.new()
  with saved_state.Store = earlier.open(state.store_options) {
    members.add_admin_from_env_with("EMAIL", "PASSWORD", earlier, (draft, john) => {
      draft.state.people.insert(john.id, Person { name: "John", offices: [:trustee] })
    })
  }
}

test "a book that already has two Johns starts, both can vote, and either can be renamed"
    with scenarios {
  play(() => {
    for login in ["john", "jack"] {
      expect run_command(
        "DATA=old EMAIL={login}@example.com PASSWORD=a-password",
        program: "earlier",
      ).exit_code == 0
    }

    start(["DATA=old"])
    (tess, admin) = (treasurer(), signed_in("admin"))
    _ = give(tess, "Collections", 100, [])
    slates = approved(signed_in("john"), signed_in("jack"), "Slates", 80, "Roof")
    seats = tess.send(Server.purchases.one(slates)).ballot.seats
    expect seats.map(it => it.name) == ["John", "John"]

    id = seats[each(0, 1)].person_id
    admin.send(Server.people.set_office(id, :treasurer, true))
    _ = admin.send(Server.people.rename(id, renaming("John", "JOHN")))
    rename_to(admin, "JOHN", "John B")
    expect rename_to(admin, "John B", "John") fails e
      and e.message.contains("Someone else has that name")
  })
}
