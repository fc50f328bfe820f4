import tasks
import test_tabs { BrowserTab, css, open_tab }
import server/scenarios { TestClient, anonymous, checkpoint, start, wait }
import ../share/proposal { Stage }
import ./account { mailed_code, signed_in }
import ./main { play }
import ./people
import ./reset
import ./purchases
import ./sample { Slates, slates_proposed }
import ./scenes {
  ask_more, close, give, pay, propose, stage_of, treasurer, trustees, vote, withdraw_as,
}

// Returns someone whom the admin has invited and given these offices.
pub fn joined(name: Str, offices: [Office] = []) -> TestClient {
  (admin, since) = (signed_in("admin"), checkpoint())
  login = name.lower_ascii().cut(' ').0.utf8_lossy()
  admin.send(Server.people.invite(name, "{login}@example.com"))
  anonymous().send(Server.reset.set_password(mailed_code(login, since), "a-password"))
  for office in offices {
    admin.send(Server.people.set_office(id_of(name), office, true))
  }

  signed_in(login)
}

pub fn id_of(name: Str) -> Text {
  everyone = signed_in("admin").send(Server.people.list())
  copy (everyone.first_where(it => it.name == name) else panic("not listed")).id
}

test "an admin invites someone, appoints and renames them, and then disables them"
    with scenarios, test_tabs {
  play(() => {
    (office, since) = (signed_in("admin").open_tab("/"), checkpoint())
    office.click("People")
    office.click("Invite someone")
    office.type("Their name", "Ann")
    office.type("Their email", "ann@example.com")
    office.click("Send invitation")
    anonymous().send(Server.reset.set_password(mailed_code("ann", since), "a-password"))

    ann = signed_in("ann")
    office.click("Ann is a trustee")
    office.click("Ann is a treasurer")
    office.click("Ann is an admin")
    expect ann.send(Server.account.me()).offices == [:trustee, :treasurer]
    expect ann.send(Server.people.list()).size == 2

    office.click("Ann is an admin")
    office.click("Ann is a trustee")
    expect ann.send(Server.people.list()) fails e and e.kind is :forbidden
    expect ann.send(Server.account.me()).offices == [:treasurer]

    office.click("Rename Ann")
    office.type("Name", "Ann Pugh")
    office.click("Save")
    office.click("Disable Ann Pugh")
    office.click("Disable")
    expect ann.send(Server.account.me()) fails e and e.kind is :signed_out
    expect not office.is_checked("Ann Pugh is a treasurer")
  })
}

test "someone who is disabled can't be given an office" with scenarios {
  play(() => {
    (_, admin) = (joined("Ann"), signed_in("admin"))
    admin.send(Server.people.set_disabled(id_of("Ann"), true))
    expect admin.send(Server.people.set_office(id_of("Ann"), :trustee, true)) fails e
      and e.message.contains("Their account is disabled")
  })
}

test "an admin can disable another, even the first, but not themselves" with scenarios {
  play(() => {
    (ann, first) = (joined("Ann"), signed_in("admin"))
    (ann_id, first_id) = (id_of("Ann"), id_of("Admin"))
    first.send(Server.people.set_role(ann_id, :admin))
    ann.send(Server.people.set_disabled(first_id, true))
    expect first.send(Server.people.list()) fails e and e.kind is :signed_out
    expect ann.send(Server.people.set_disabled(ann_id, true)) fails e and e.kind is :forbidden
  })
}

test "someone can't shed being named as benefiting by being invited afresh" with scenarios {
  play(() => {
    (admin, _, ann) = (signed_in("admin"), treasurer(), joined("Ann", [:trustee]))
    admin.send(Server.people.invite("Bo", "bo@example.com"))
    _ = propose(ann, "Slates", 80, "Roof", [id_of("Bo")])
    expect admin.send(Server.people.withdraw(id_of("Bo"))) fails e
      and e.message.contains("named as benefiting")
  })
}

test "Remove's refusal names the earliest open vote, or else the earliest unpaid purchase"
    with scenarios {
  play(() => {
    (Slates { tess, ann, bo, id: slates, .. }, admin) = (slates_proposed(), signed_in("admin"))
    admin.send(Server.people.invite("Di", "di@example.com"))
    di = id_of("Di")
    lead = propose(ann, "Lead", 10, "Roof", [di])
    for id in [lead, slates] {
      for trustee in [ann, bo] { vote(trustee, id) }
    }

    pay(tess, slates, 10, more: true)
    (fence, more) = (propose(ann, "Fence", 10, "Roof", [di]), ask_more(ann, slates, 5, [di]))
    (voting, unpaid) = (
      ". Remove them once that's decided.",
      ", which could still be increased. Remove them once it's paid.",
    )
    for (id, title, why) in [
      (fence, "Fence", voting),
      (more, "Increase to Slates", voting),
      (slates, "Slates", unpaid),
      (lead, "Lead", unpaid),
    ] {
      expect admin.send(Server.people.withdraw(di)) fails e
        and e.message == "They're named as benefiting from “{title}”{why}"
      if id == slates { close(tess, id) } else { withdraw_as(tess, id) }
    }

    expect admin.send(Server.people.withdraw(di)) succeeds
  })
}

// ## Disabling

// What's said when Disable is pressed, which is then still waiting for an answer.
fn ask_to_disable(tab: BrowserTab, name: Str) -> Text {
  tab.click("Disable {name}")
  tab.texts(css("dialog p")).join(" ")
}

fn lets_in(code: Text) -> Bool {
  anonymous().post_call(Server.reset.set_password(code, "a-password")).status() == 200
}

test "an invitation that can't be removed is disabled, which ends its link for good"
    with scenarios, test_tabs {
  play(() => {
    (admin, _, ann) = (signed_in("admin"), treasurer(), joined("Ann", [:trustee]))
    invited_at = checkpoint()
    admin.send(Server.people.invite("Di", "di@example.com"))
    code = mailed_code("di", invited_at)
    admin.send(Server.people.set_office(id_of("Di"), :trustee, true))
    fence = propose(ann, "Fence", 80, "Roof", [id_of("Di")])
    wait(15m)  // so that a request for a new link isn't dropped for coming too soon

    tab = admin.open_tab("/people")
    tab.click("Remove Di")
    expect tab.screen().contains("Remove them once that's decided.")
    expect ask_to_disable(tab, "Di")
      == "Their link will stop working, and they'll lose their offices. They stay named as benefiting from “Fence”. A new account for them would have to be named afresh."
    expect tab.texts(css(".person .badge")) == ["Invited"]
    tab.click("Disable")
    expect tab.texts(css(".person .badge")) == ["Disabled"]
      and not tab.is_checked("Di is a trustee")
    seats = ann.send(Server.purchases.one(fence)).ballot.seats
    expect seats.filter(it => it.position is :benefits).map(it => it.name) == ["Di"]

    since = checkpoint()
    anonymous().send(Server.reset.send_link("di@example.com"))
    wait(20s)
    expect since.outgoing_calls("MAIL").is_empty() and not lets_in(code)

    tab.click("Enable Di")
    expect tab.texts(css(".person .badge")) == ["Invited"] and not lets_in(code)
    admin.send(Server.people.invite("Di", "di@example.com"))
    expect lets_in(mailed_code("di", since))
  })
}

test "a disabled admin can't sign in, and is enabled as an admin but not as a trustee"
    with scenarios, test_tabs {
  play(() => {
    (_, admin) = (slates_proposed(), signed_in("admin"))
    admin.send(Server.people.set_role(id_of("Cy"), :admin))
    admin.send(Server.people.set_disabled(id_of("Cy"), true))
    expect anonymous().send(Server.account.sign_in("cy@example.com", "a-password")) fails _
    expect admin.open_tab("/people").is_checked("Cy is an admin")

    admin.send(Server.people.set_disabled(id_of("Cy"), false))
    tab = signed_in("cy").open_tab("/people")
    expect tab.is_checked("Cy is an admin") and not tab.is_checked("Cy is a trustee")
  })
}

test "Disable lists a purchase that names someone until it can't be increased"
    with scenarios, test_tabs {
  play(() => {
    (tess, (ann, bo, _), tab) = (treasurer(), trustees(), signed_in("admin").open_tab("/people"))
    _ = give(tess, "Collections", 100, [])
    gutters = propose(ann, "Gutters", 80, "Roof", [id_of("Cy")])
    for trustee in [ann, bo] { vote(trustee, gutters) }
    wait(5s)
    usual = "They'll be signed out and lose their offices. What they did stays in the book."
    expect ask_to_disable(tab, "Cy")
      == "{usual} They stay named as benefiting from “Gutters”. A new account for them would have to be named afresh."
    tab.click("Cancel")

    pay(tess, gutters, 80)
    wait(5s)
    expect ask_to_disable(tab, "Cy") == usual
  })
}

type NamedOn = nothing | purchase | open_increase | granted_increase | declined_increase

// Returns the title of a purchase that has reached this stage, or none if there can't be one.
fn purchase_at(stage: Stage, named_on: NamedOn, person_id: Text) -> Text? {
  if stage is :granted or (stage is :open | :declined and named_on is not :nothing | :purchase) {
    return none
  }

  (tess, ann, bo) = (signed_in("tess"), signed_in("ann"), signed_in("bo"))
  title = "{stage.name} {named_on.name}"
  id = propose(ann, title, 10, "Roof", if named_on is :purchase { [person_id] } else { [] })
  if stage is :open { return title }
  for trustee in [ann, bo] {
    vote(trustee, id, if stage is :declined { :against } else { :in_favour })
  }

  if stage is :declined { return title }
  if named_on is not :nothing {
    more = ask_more(ann, id, 5, [person_id])
    for trustee in [ann, bo] {
      if named_on is :granted_increase { vote(trustee, more) }
      if named_on is :declined_increase { vote(trustee, more, :against) }
    }
  }

  if stage is :part_paid | :paid { pay(tess, id, 5, more: stage is :part_paid) }
  if stage is :withdrawn { withdraw_as(tess, id) }
  expect stage_of(tess, id) == stage
  title
}

test "whoever could get in can be shut out, and the admin is first told of each naming that counts"
    with scenarios, test_tabs {
  set_time_limit(2m)
  play(() => {
    (tess, _, admin, since) = (treasurer(), trustees(), signed_in("admin"), checkpoint())
    _ = give(tess, "Collections", 1000, [])
    admin.send(Server.people.invite("Di", "di@example.com"))
    (id, code) = (id_of("Di"), mailed_code("di", since))
    if each(false, true) { expect lets_in(code) }

    var counting = List<Text>()
    for stage in Stage.all {
      for named_on in NamedOn.all {
        title = purchase_at(stage, named_on, id) else continue
        if named_on is not :nothing and stage is :open | :approved | :part_paid {
          counting.push(title)
        }
      }
    }

    tab = admin.open_tab("/people")
    listed =
      ask_to_disable(tab, "Di").split_text("“").list()[1..].map(it => Text(it.cut_text("”").0))
    expect listed == counting
    tab.click("Disable")
    signing_in = Server.account.sign_in("di@example.com", "a-password")
    expect not lets_in(code) and anonymous().post_call(signing_in).status() != 200
  })
}

// ## Names

const taken = "Someone else has that name. Add something that tells them apart."

fn names(admin: TestClient) -> List<Text> {
  admin.send(Server.people.list()).map(it => Text(it.name)).sorted()
}

pub fn renaming(was: UserName, now: UserName) -> Edit<Naming> {
  Edit.of(Naming { name: was }, Naming { name: now })
}

pub fn rename_to(admin: TestClient, was: UserName, now: UserName) {
  _ = admin.send(Server.people.rename(id_of(was), renaming(was, now)))
}

test "nobody is invited or renamed to another's name, even if they're disabled" with scenarios {
  play(() => {
    (admin, _, _) = (signed_in("admin"), joined("John Hirst", [:trustee]), joined("Ann"))
    admin.send(Server.people.set_disabled(id_of("John Hirst"), each(false, true)))
    (since, earlier) = (checkpoint(), admin.send(Server.minutes.newest(none)))
    for name in ["John Hirst", " john  HIRST ", "John\u{a0}Hirst\t"] {
      expect admin.send(Server.people.invite(name, "jack@example.com")) fails e
        and e.message == taken
      expect rename_to(admin, "Ann", name) fails e and e.message == taken
    }

    wait(1m)
    expect since.outgoing_calls("MAIL").is_empty()
    expect admin.send(Server.minutes.newest(none)) == earlier
    admin.send(Server.people.invite("John Hirst junior", "jack@example.com"))
    _ = mailed_code("jack", since)
    expect names(admin) == ["Admin", "Ann", "John Hirst", "John Hirst junior"]
  })
}

test "a name that's taken is refused at its field" with scenarios, test_tabs {
  play(() => {
    (_, tab) = (joined("John"), signed_in("admin").open_tab("/people"))
    tab.click("Invite someone")
    tab.type("Their name", "john")
    tab.type("Their email", "jack@example.com")
    tab.click("Send invitation")
    expect tab.texts(css(".field-error")) == [taken]
      and tab.attribute("Their name", "aria-invalid") == "true"
    tab.click("Cancel")

    tab.click("Rename Admin")
    tab.type("Name", "John")
    tab.click("Save")
    expect tab.texts(css(".field-error")) == [taken]
      and tab.attribute("Name", "aria-invalid") == "true"
    tab.type("Name", "John B")
    tab.click("Save")
    expect names(signed_in("admin")) == ["John", "John B"]
  })
}

test "an invitation holds its name until it's withdrawn" with scenarios {
  play(() => {
    admin = signed_in("admin")
    for _ in 0..2 { admin.send(Server.people.invite("Mary", "mary@example.com")) }
    rename_to(admin, "Mary", "MARY")
    expect admin.send(Server.people.invite("Mary", "may@example.com")) fails e
      and e.message == taken
    admin.send(Server.people.withdraw(id_of("MARY")))
    admin.send(Server.people.invite("Mary", "may@example.com"))
    expect names(admin) == ["Admin", "Mary"]
  })
}

test "a second invitation under another's name is refused, and the first link still works"
    with scenarios {
  play(() => {
    (admin, since) = (signed_in("admin"), checkpoint())
    admin.send(Server.people.invite("Mary", "mary@example.com"))
    code = mailed_code("mary", since)
    expect admin.send(Server.people.invite("admin", "mary@example.com")) fails e
      and e.message == taken
    anonymous().send(Server.reset.set_password(code, "a-password"))
    expect signed_in("mary").send(Server.account.me()).name == "Mary"
  })
}

test "an invitation isn't replaced by another person's at its address" with scenarios, test_tabs {
  play(() => {
    (admin, invited_at) = (signed_in("admin"), checkpoint())
    admin.send(Server.people.invite("John Pugh", "pughs@example.com"))
    code = mailed_code("pughs", invited_at)
    for office in Office.all {
      admin.send(Server.people.set_office(id_of("John Pugh"), office, true))
    }

    (everyone, earlier) =
      (admin.send(Server.people.list()), admin.send(Server.minutes.newest(none)))

    (tab, since) = (admin.open_tab("/people"), checkpoint())
    tab.click("Invite someone")
    tab.type("Their name", "Mary Pugh")
    tab.type("Their email", "pughs@example.com")
    tab.click("Send invitation")
    expect tab.texts(css(".field-error")) == [
      "John Pugh's invitation has that address. Use another, or Rename if it's the same person.",
    ]
    expect tab.attribute("Their email", "aria-invalid") == "true"
    wait(20s)
    expect admin.send(Server.people.list()) == everyone
    expect admin.send(Server.minutes.newest(none)) == earlier
    expect since.outgoing_calls("MAIL").is_empty()

    if each(false, true) {
      tab.type("Their name", "john  pugh")
      tab.click("Send invitation")
      expect not lets_in(code) and lets_in(mailed_code("pughs", since))
    } else {
      expect lets_in(code)
    }

    expect signed_in("pughs").send(Server.account.me()).offices == [:trustee, :treasurer]
  })
}

test "a disabled invitation keeps its address, and is its own person's again once it's enabled"
    with scenarios {
  play(() => {
    (_, admin) = (slates_proposed(), signed_in("admin"))
    admin.send(Server.people.invite("Di", "di@example.com"))
    admin.send(Server.people.set_disabled(id_of("Di"), true))
    for name in ["Di", "Eve"] {
      expect admin.send(Server.people.invite(name, "di@example.com")) fails e
        and e.message == "That name or email address already has an account."
    }

    admin.send(Server.people.set_disabled(id_of("Di"), false))
    expect admin.send(Server.people.invite("Ann", "di@example.com")) fails e and e.field == "name"
    expect admin.send(Server.people.invite("Eve", "di@example.com")) fails e and e.field == "email"
    expect admin.send(Server.people.invite("Di", "di@example.com")) succeeds
  })
}

test "when an invitation and a renaming race for a name, one gets it" with scenarios {
  play(() => {
    simulate(only: [], () => {
      (admin, id) = (signed_in("admin"), id_of("Admin"))
      replies = tasks.map_index(2, i => if i == 0 {
        admin.post_call(Server.people.invite("John", "john@example.com"))
      } else {
        admin.post_call(Server.people.rename(id, renaming("Admin", "John")))
      })

      expect replies.map(it => it.status()).sorted() == [200, 400]
      expect names(admin).count(it => it == "John") == 1
    })
  })
}

test "when two people are invited at one address at once, one gets it, however it's written"
    with scenarios {
  play(() => {
    simulate(only: [], () => {
      admin = signed_in("admin")
      invitations = [("John", "pughs@example.com"), ("Mary", "Pughs@Example.com")]
      replies = tasks.map_index(
        2,
        i => admin.post_call(Server.people.invite(invitations[i].0, invitations[i].1)),
      )
      expect replies.map(it => it.status()).sorted() == [200, 400]
      expect names(admin) == ["Admin", if replies[0].status() == 200 { "John" } else { "Mary" }]
    })
  })
}

test "each admin who is added through the settings gets a free name" with scenarios {
  play(() => {
    signed_in("admin").send(Server.people.invite("admin  3", "di@example.com"))
    for login in ["second", "second", "third"] { start(["ADMIN_EMAIL={login}@example.com"]) }
    expect names(signed_in("third")) == ["Admin", "Admin 2", "Admin 4", "admin  3"]
  })
}
