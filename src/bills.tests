import calls { Edit }
import test_tabs { BrowserTab, css }
import server/scenarios { TestClient, becomes_true, wait }
import ../share/gift { Gift }
import ./gift_records
import ./gifts
import ./main { play }
import ./purchases
import ./scenes {
  approved, bill, day, gift_of, give, pay, propose, sources_of, stage_of, treasurer, trustees, vote,
}

with scenarios

test "a smaller bill is paid from the narrowest gifts, and frees the rest" with test_tabs {
  play(() => {
    (tess, (ann, bo, _)) = (treasurer(), trustees())
    _ = [give(tess, "Collections", 200, []), give(tess, "Roof appeal", 100, ["Roof"])]
    id = approved(ann, bo, "Slates", 250, "Roof")
    expect not ann.open_tab("/purchases/{id}").is_visible("Mark as paid")

    tab = tess.open_tab("/purchases/{id}")
    tab.click("Mark as paid")
    tab.type("Amount paid", "250.01")
    tab.click("Record the payment")
    expect tab.is_visible("The trustees approved £250.00. The rest needs a purchase of its own.")
    tab.type("Amount paid", "130")
    expect tab.texts(css("dialog .lines .number")) == ["£100.00", "£30.00"]
    expect tab.is_visible("That frees the other £120.00.")
    tab.type("Cheque number or reference", "100231")
    tab.click("Record the payment")
    expect tab.texts(css(".money > p"))
      == ["£130.00 was paid on 1 March 2027, with the reference 100231. Its sources are fixed."]
    expect sources_of(ann, id) == "£100.00 from Roof appeal and £30.00 from Collections"
    _ = approved(ann, bo, "Piano", 170, "Music")
    tab.click("Purchases")
    expect tab.texts(css("tbody td:last-child")) == ["£170.00", "£130.00"]
  })
}

// The hymn books are on the legacy, which is the only gift that could buy the toys.
fn hymns_and_toys(tess: TestClient, ann: TestClient, bo: TestClient) -> (Text, Text) {
  _ = give(tess, "Legacy", 100, ["Music", "Children"], on: "2020-01-01")
  _ = give(tess, "Concert", 100, ["Music", "Roof"])
  (approved(ann, bo, "Hymn books", 80, "Music"), propose(ann, "Toys", 60, "Children"))
}

test "a paid bill doesn't move to make room, and the treasurer is warned of that" with test_tabs {
  play(() => {
    (tess, (ann, bo, _)) = (treasurer(), trustees())
    (hymns, toys) = hymns_and_toys(tess, ann, bo)
    tab = tess.open_tab("/purchases/{hymns}")
    tab.click("Mark as paid")
    expect tab.texts(css(".squeezed li")) == ["Toys would be £40.00 short."]
    tab.click("Record the payment")

    for trustee in [ann, bo] { vote(trustee, toys) }
    expect stage_of(tess, toys) is :open
    expect sources_of(tess, hymns) == "£80.00 from Legacy"
  })
}

test "a bill isn't paid from sources that the treasurer hasn't seen" with test_tabs {
  play(() => {
    (tess, (ann, bo, _)) = (treasurer(), trustees())
    (hymns, toys) = hymns_and_toys(tess, ann, bo)
    payment = Payment { amount: 80, paid_on: day("2027-03-01") }
    (stale, tab) = (bill(tess, hymns, payment), tess.open_tab("/purchases/{hymns}"))
    tab.click("Mark as paid")
    for trustee in [ann, bo] { vote(trustee, toys) }
    expect tess.send(Server.bills.pay(stale, payment)) fails e
      and e.message.contains("changed since")

    expect becomes_true(15s, () => tab.texts(css("dialog .lines a")) == ["Legacy", "Concert"])
    tab.click("Record the payment")
    expect stage_of(tess, hymns) is :approved
    tab.click("Record the payment")
    expect stage_of(tess, hymns) is :paid
  })
}

test "a bill is paid once, by the treasurer, between its approval and today" {
  play(() => {
    (tess, (ann, bo, _)) = (treasurer(), trustees())
    (hymns, toys) = hymns_and_toys(tess, ann, bo)
    wait(48h)

    // `pay` asks for a preview first, which would be refused before these were sent.
    payment = Payment { amount: 60, paid_on: day("2027-03-01") }
    (seen, unapproved) =
      (bill(tess, hymns, payment), Seen.of(ShownBill { id: toys, paid_from: [] }))
    expect tess.send(Server.bills.pay(unapproved, payment)) fails e
      and e.message == "This hasn't been approved yet."
    expect ann.send(Server.bills.pay(seen, payment)) fails e
      and e.message == "Only a treasurer can mark a bill as paid."
    expect pay(tess, hymns, 80, on: "2027-02-28") fails e
      and e.message.contains("before the trustees")
    expect pay(tess, hymns, 80, on: "2027-03-04") fails e and e.message.contains("still to come")
    pay(tess, hymns, 80, on: "2027-03-03")
    expect tess.send(Server.bills.pay(seen, payment)) fails e
      and e.message == "This has already been paid."
  })
}

test "a bill that's marked late shows the gifts of its day, and is refused if those are taken"
    with test_tabs {
  play(() => {
    (tess, (ann, bo, _)) = (treasurer(), trustees())
    collections = give(tess, "Collections", 100, [])
    slates = approved(ann, bo, "Slates", 80, "Roof")
    wait(48h)
    _ = give(tess, "Roof appeal", 80, ["Roof"], on: "2027-03-03")
    _ = approved(ann, bo, "Piano", 30, "Music")

    tab = tess.open_tab("/purchases/{slates}")
    tab.click("Mark as paid")
    expect tab.texts(css("dialog .lines a")) == ["Roof appeal"]
    tab.type("Paid on", "2027-03-02")
    expect tab.is_visible("The gifts that had arrived by that date can't pay this.")
    tab.click("Record the payment")
    expect tab.is_visible(
      "Too little had arrived by then to pay this and cover the other purchases. “Roof appeal” came on 2027-03-03."
    )

    tab.type("Amount paid", "70")
    expect tab.texts(css("dialog .lines a")) == ["Collections"]
    tab.click("Record the payment")
    expect sources_of(ann, slates) == "£70.00 from Collections"
    expect ann.send(Server.gifts.one(collections)).history.last()?.text
      == "marked “Slates” as paid, with £70.00 from Collections."
  })
}

// The slates were approved on 1 March. It's now the 3rd, and they've moved to a gift that came
// today.
fn late_slates(tess: TestClient, ann: TestClient, bo: TestClient) -> Text {
  _ = [give(tess, "Collections", 100, []), give(tess, "Legacy", 100, [], on: "2027-02-10")]
  slates = approved(ann, bo, "Slates", 80, "Roof")
  wait(48h)
  _ = give(tess, "Roof appeal", 80, ["Roof"], on: "2027-03-03")
  expect sources_of(tess, slates) == "£80.00 from Roof appeal"
  slates
}

fn open_late_bill(tess: TestClient, id: Text) -> BrowserTab {
  tab = tess.open_tab("/purchases/{id}")
  tab.click("Mark as paid")
  tab.type("Amount paid", "80")
  tab.type("Paid on", "2027-03-02")
  tab
}

// Each gift in the dialog, and then its amount.
fn shown(tab: BrowserTab) -> List<Text> { tab.texts(css("dialog .lines a, dialog .lines .number")) }

// Corrects the gift that has this one's title.
fn correct(tess: TestClient, gift: Gift) {
  listed = tess.send(Server.gifts.list())
  id = listed.first_where(it => it.title == gift.title)?.id else panic("not listed")
  was = tess.send(Server.gifts.one(id)).gift
  _ = tess.send(Server.gift_records.correct(id, Edit.of(was, gift)))
}

// The correction reaches the server while the press is on its way.
fn press_and_correct(tab: BrowserTab, tess: TestClient, gift: Gift) {
  tab.set_network(:late_request(1s))
  tab.click("Record the payment")
  correct(tess, gift)
  wait(5s)
}

test "a late bill is refused if its gifts change while the press is on its way" with test_tabs {
  play(() => {
    (tess, (ann, bo, _)) = (treasurer(), trustees())
    slates = late_slates(tess, ann, bo)
    tab = open_late_bill(tess, slates)
    expect shown(tab) == ["Collections", "£80.00"]

    (corrected, lines, paid_with) = each(
      (gift_of("Collections", 100, ["Music"]), "Legacy £80.00", "£80.00 from Legacy"),
      (
        gift_of("Collections", 50, []),
        "Collections £50.00 Legacy £30.00",
        "£50.00 from Collections and £30.00 from Legacy",
      ),
    )
    press_and_correct(tab, tess, corrected)
    expect stage_of(tess, slates) is :approved
    expect tess.send(Server.purchases.one(slates)).history.all(it => not it.text.contains("paid"))
    expect tab.screen().contains("changed since") and shown(tab).join(" ") == lines

    tab.click("Record the payment")
    expect stage_of(tess, slates) is :paid and sources_of(tess, slates) == paid_with
  })
}

test "a late bill whose gifts change on the screen takes a second press" with test_tabs {
  play(() => {
    (tess, (ann, bo, _)) = (treasurer(), trustees())
    slates = late_slates(tess, ann, bo)
    tab = open_late_bill(tess, slates)
    correct(tess, gift_of("Collections", 100, ["Music"]))
    wait(5s)
    expect shown(tab) == ["Legacy", "£80.00"]
    tab.click("Record the payment")
    expect stage_of(tess, slates) is :approved
    tab.click("Record the payment")
    expect stage_of(tess, slates) is :paid and sources_of(tess, slates) == "£80.00 from Legacy"
  })
}

test "a late bill is paid if what was shown still stands when the press arrives" with test_tabs {
  play(() => {
    (tess, (ann, bo, _)) = (treasurer(), trustees())
    slates = late_slates(tess, ann, bo)
    press_and_correct(
      open_late_bill(tess, slates),
      tess,
      gift_of("Legacy", 90, [], on: "2027-02-10"),
    )
    expect stage_of(tess, slates) is :paid and sources_of(tess, slates) == "£80.00 from Collections"
  })
}

test "a late bill can't take what another approved purchase needs" with test_tabs {
  play(() => {
    (tess, (ann, bo, _)) = (treasurer(), trustees())
    slates = late_slates(tess, ann, bo)
    piano = approved(ann, bo, "Piano", 130, "Music")
    tab = open_late_bill(tess, slates)
    tab.click("Record the payment")
    expect tab.screen().contains("Too little had arrived by then")
    expect pay(tess, slates, 70.01, on: "2027-03-02") fails e and e.field == "paid_on"

    tab.type("Amount paid", "70")
    tab.click("Record the payment")
    expect stage_of(tess, slates) is :paid and sources_of(tess, slates) == "£70.00 from Collections"
    expect sources_of(tess, piano) == "£30.00 from Collections and £100.00 from Legacy"
  })
}

test "nothing is recorded until the sources for what's typed are on the screen" with test_tabs {
  play(() => {
    (tess, (ann, bo, _)) = (treasurer(), trustees())
    slates = late_slates(tess, ann, bo)
    tab = tess.open_tab("/purchases/{slates}")

    // Only one reply is held, and each digit asks for another.
    typed: (Text, Text)? = each(none, ("Paid on", "2027-03-02"), ("Amount paid", "7"))
    if typed is none { tab.set_network(:late_reply(1s), only: "bills/preview") }
    tab.click("Mark as paid")
    if typed is some((field, text)) {
      tab.set_network(:late_reply(1s), only: "bills/preview")
      tab.type(field, text)
    }

    expect shown(tab).is_empty()
    tab.press_in("Amount paid", "enter")
    expect stage_of(tess, slates) is :approved and tab.is_disabled("Record the payment")
    wait(5s)
    expect stage_of(tess, slates) is :approved and shown(tab).size == 2

    lines = shown(tab)
    tab.click("Record the payment")
    expect stage_of(tess, slates) is :paid
      and sources_of(tess, slates) == "{lines[1]} from {lines[0]}"
  })
}

test "trustees are told when approving one proposal would leave another short" with test_tabs {
  play(() => {
    (tess, (ann, _, _)) = (treasurer(), trustees())
    _ = give(tess, "Collections", 100, [])
    _ = [
      propose(ann, "Piano", 70, "Music"),
      propose(ann, "Crayons", 20, "Children"),
      propose(ann, "Organ", 900, "Music"),
    ]
    tab = ann.open_tab("/purchases/{propose(ann, "Slates", 80, "Roof")}")
    expect tab.texts(css(".squeezed li")) == ["Piano would be £50.00 short."]
  })
}
