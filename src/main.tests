// Scenes run the real main on a simulated network, disk and clock.
import test_tabs { BrowserTab, css, open_tab }
import server/members
import server/scenarios { checkpoint, run_command, start }
import server/store
import ./account { mailed_code, sign_in_by_form, signed_in }
import ./people { rename_to, renaming }
import ./purchase { save_a_one_payment_book }
import ./purchases
import ./sample { busy_chapel, roof_begun }  // so that stet eval has them
import ./scenes { approved, give, treasurer }
import ./state { Person }

// Starts the server and runs a scene. Put any settings that the server needs here, as in "LIMIT=5".
pub fn play(scene: fn()) {
  settings: [Str] = [
    "ADMIN_EMAIL=admin@example.com",
    "ADMIN_PASSWORD=a-password",
    "SMTP={scenarios.mail_relay_address("smtp")}",
    "MAIL_FROM=app@example.com",
    "SITE_URL=https://app.example",
  ]

  scenarios.run(main, settings: settings, other_programs: earlier_release, scene)
}

// A book from before names had to differ.
type EarlierState { people: store.Table<Text, Person> = store.Table() }

EarlierState is store.Tables

EarlierState is saved_state.Stored {
  keeps_members = true
  keeps_jobs = true

  fn rules(_before: EarlierState, _after: EarlierState, edit _tx: saved_state.Tx) {}
}

fn earlier_release(name: Str) -> u8 {
  (if name == "one payment" {
    save_a_one_payment_book()
  } else {
    add_a_trustee_called_john()
  }) catch e {
    panic("{e}")
  }

  0
}

fn add_a_trustee_called_john() {
  earlier = saved_state.Database<EarlierState>.new()
  with saved_state.Store = earlier.open(state.store_options) {
    members.add_admin_from_env_with("EMAIL", "PASSWORD", earlier, (draft, john) => {
      draft.state.people.insert(john.id, Person { name: "John", offices: [:trustee] })
    })
  }
}

test "a book that already has two Johns starts, both can vote, and either can be renamed"
    with scenarios {
  play(() => {
    for login in ["john", "jack"] {
      expect run_command(
        "DATA=old EMAIL={login}@example.com PASSWORD=a-password",
        program: "earlier",
      ).exit_code == 0
    }

    start(["DATA=old"])
    (tess, admin) = (treasurer(), signed_in("admin"))
    _ = give(tess, "Collections", 100, [])
    slates = approved(signed_in("john"), signed_in("jack"), "Slates", 80, "Roof")
    seats = tess.send(Server.purchases.one(slates)).ballot.seats
    expect seats.map(it => it.name) == ["John", "John"]

    id = seats[each(0, 1)].person_id
    admin.send(Server.people.set_office(id, :treasurer, true))
    _ = admin.send(Server.people.rename(id, renaming("John", "JOHN")))
    rename_to(admin, "JOHN", "John B")
    expect rename_to(admin, "John B", "John") fails e
      and e.message.contains("Someone else has that name")
  })
}

// ## The example in README.md

// Returns Ann's tab.
fn appoint_officers(admin: BrowserTab) -> BrowserTab {
  since = checkpoint()
  admin.click("People")
  admin.click("Invite someone")
  admin.type("Their name", "Ann")
  admin.type("Their email", "ann@example.com")
  admin.click("Send invitation")
  for box in ["Admin is a trustee", "Ann is a trustee", "Admin is a treasurer"] { admin.click(box) }

  ann = open_tab("/reset#{mailed_code("ann", since)}", browser: "private")
  ann.type("Password", "a-password")
  ann.click("Set password")
  ann.click("Sign in with it")
  sign_in_by_form(ann, "ann", "a-password")
  ann
}

fn record_gift(tab: BrowserTab, title: Str, allowed: [Str]) {
  tab.click("Gifts")
  tab.click("Record a gift")
  tab.type("Name of the gift", title)
  tab.type("Amount", "500")
  tab.click("Only certain purposes")
  for purpose in allowed { tab.click(purpose) }
  tab.click("Record gift")
}

fn fill_in_proposal(tab: BrowserTab, title: Str, cost: Str, purpose: Str) {
  tab.click("Purchases")
  tab.click("Propose a purchase")
  tab.type("What would be bought?", title)
  tab.type("Purpose", purpose)
  tab.type("Cost", cost)
}

fn vote_through(admin: BrowserTab, ann: BrowserTab, title: Str) {
  admin.click("Put it to the trustees")
  admin.click("Vote in favour")
  ann.click("Overview")
  ann.click(css(".votes a", text: title))
  ann.click("Vote in favour")
  expect ann.texts(css("hgroup .badge")) == ["Approved"]
}

test "the example in README.md goes as it says" with scenarios, test_tabs {
  set_time_limit(2m)
  play(() => {
    (admin, sources) = (open_tab("/"), css(".lines a, .lines .number"))
    sign_in_by_form(admin, "admin", "a-password")
    ann = appoint_officers(admin)
    admin.click("Purposes")
    for purpose in ["Roof", "Music", "Children"] { admin.click("Add {purpose}") }
    record_gift(admin, "Concert", ["Music", "Children"])
    record_gift(admin, "Bequest", ["Music", "Roof"])

    fill_in_proposal(admin, "Organ", "400", "Music")
    expect admin.texts(sources) == ["Concert", "£400.00"]
    vote_through(admin, ann, "Organ")

    fill_in_proposal(admin, "Toys", "300", "Children")
    expect admin.texts(sources) == ["Concert", "£300.00"]
    expect admin.texts(css(".moves li"))
      == ["Organ would take £200.00 from Bequest, in place of £200.00 from Concert."]
    vote_through(admin, ann, "Toys")

    admin.click("Purchases")
    admin.click("Organ")
    expect admin.texts(sources) == ["Concert", "£200.00", "Bequest", "£200.00"]
    admin.click("Mark as paid")
    admin.type("Amount paid", "350")
    expect admin.texts(css("dialog .lines a, dialog .lines .number"))
      == ["Concert", "£200.00", "Bequest", "£150.00"]
    expect admin.is_visible("That frees the other £50.00.")
    admin.click("Record the payment")
    expect admin.texts(css("hgroup .badge")) == ["Paid"]
    admin.click("Overview")
    expect admin.texts(css(".stats dd")) == ["£1,000.00", "£350.00", "£300.00", "£350.00"]
  })
}
