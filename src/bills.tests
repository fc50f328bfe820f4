import test_tabs { BrowserTab, css }
import server/scenarios { TestClient, becomes_true, wait }
import ../share/gift { Gift }
import ./gifts
import ./main { play }
import ./people { joined }
import ./proposals
import ./purchases
import ./sample { Organ, organ_approved, roof_approved, roof_begun }
import ./scenes {
  approved, bill, close, closing, correct_to, day, gift_of, give, id_of_gift, open_bill, pay,
  propose, refund, sources_of, stage_of, treasurer, trustees, vote, withdraw_as,
}
import ./unseen { unseen_entry }

with scenarios

test "a smaller bill is paid from the narrowest gifts, and frees the rest" with test_tabs {
  play(() => {
    (tess, (ann, bo, _)) = (treasurer(), trustees())
    _ = [give(tess, "Collections", 200, []), give(tess, "Roof appeal", 100, ["Roof"])]
    id = approved(ann, bo, "Slates", 250, "Roof")
    expect not ann.open_tab("/purchases/{id}").is_visible("Mark as paid")

    tab = open_bill(tess, id, "250.01")
    tab.click("Record the payment")
    expect tab.is_visible(
      "Only £250.00 is left to pay. More needs an increase, which the trustees vote on."
    )
    tab.type("Amount paid", "130")
    expect tab.texts(css("dialog .lines .number")) == ["£100.00", "£30.00"]
    expect tab.is_visible("That frees the other £120.00.")
    tab.type("Cheque number or reference", "100231")
    tab.click("Record the payment")
    expect tab.texts(css(".money p"))
      == ["£130.00 was paid on 1 March 2027, with the reference 100231. Its sources are fixed."]
    expect sources_of(ann, id) == "£100.00 from Roof appeal and £30.00 from Collections"
    _ = approved(ann, bo, "Piano", 170, "Music")
    tab.click("Purchases")
    expect tab.texts(css("tbody td:last-child")) == ["£170.00", "£130.00"]
  })
}

// The hymn books are on the legacy, which is the only gift that could buy the toys.
fn hymns_and_toys(tess: TestClient, ann: TestClient, bo: TestClient) -> (Text, Text) {
  _ = give(tess, "Legacy", 100, ["Music", "Children"], on: "2020-01-01")
  _ = give(tess, "Concert", 100, ["Music", "Roof"])
  (approved(ann, bo, "Hymn books", 80, "Music"), propose(ann, "Toys", 60, "Children"))
}

test "a paid bill doesn't move to make room, and the treasurer is warned of that" with test_tabs {
  play(() => {
    (tess, (ann, bo, _)) = (treasurer(), trustees())
    (hymns, toys) = hymns_and_toys(tess, ann, bo)
    tab = open_bill(tess, hymns)
    expect tab.texts(css(".squeezed li")) == ["Toys would be £40.00 short."]
    tab.click("Record the payment")

    for trustee in [ann, bo] { vote(trustee, toys) }
    expect stage_of(tess, toys) is :open
    expect sources_of(tess, hymns) == "£80.00 from Legacy"
  })
}

test "a bill isn't paid from sources that the treasurer hasn't seen" with test_tabs {
  play(() => {
    (tess, (ann, bo, _)) = (treasurer(), trustees())
    (hymns, toys) = hymns_and_toys(tess, ann, bo)
    payment = Payment { amount: 80, paid_on: day("2027-03-01") }
    (stale, tab) = (bill(tess, hymns, payment), open_bill(tess, hymns))
    for trustee in [ann, bo] { vote(trustee, toys) }
    expect tess.send(Server.bills.pay(stale, payment, false)) fails e
      and e.message.contains("changed since")

    expect becomes_true(15s, () => tab.texts(css("dialog .lines a")) == ["Legacy", "Concert"])
    tab.click("Record the payment")
    expect stage_of(tess, hymns) is :approved
    tab.click("Record the payment")
    expect stage_of(tess, hymns) is :paid
  })
}

test "a bill is paid once, by the treasurer, between its approval and today" {
  play(() => {
    (tess, (ann, bo, _)) = (treasurer(), trustees())
    (hymns, toys) = hymns_and_toys(tess, ann, bo)
    wait(48h)

    // `pay` asks for a preview first, which would be refused before these were sent.
    payment = Payment { amount: 60, paid_on: day("2027-03-01") }
    (seen, unapproved) =
      (bill(tess, hymns, payment), Seen.of(ShownBill { id: toys, entries: 0, paid_from: [] }))
    expect tess.send(Server.bills.pay(unapproved, payment, false)) fails e
      and e.message == "This hasn't been approved yet."
    expect ann.send(Server.bills.pay(seen, payment, false)) fails e
      and e.message == "Only a treasurer can mark a bill as paid."
    expect pay(tess, hymns, 80, on: "2027-02-28") fails e
      and e.message.contains("before the trustees")
    expect pay(tess, hymns, 80, on: "2027-03-04") fails e and e.message.contains("still to come")
    pay(tess, hymns, 80, on: "2027-03-03")
    expect tess.send(Server.bills.pay(seen, payment, false)) fails e
      and e.message == "This has already been paid."
  })
}

test "a bill that's marked late shows the gifts of its day, and is refused if those are taken"
    with test_tabs {
  play(() => {
    (tess, (ann, bo, _)) = (treasurer(), trustees())
    collections = give(tess, "Collections", 100, [])
    slates = approved(ann, bo, "Slates", 80, "Roof")
    wait(48h)
    _ = give(tess, "Roof appeal", 80, ["Roof"], on: "2027-03-03")
    _ = approved(ann, bo, "Piano", 30, "Music")

    tab = open_bill(tess, slates)
    expect tab.texts(css("dialog .lines a")) == ["Roof appeal"]
    tab.type("Paid on", "2027-03-02")
    expect tab.is_visible("What had been given and approved by that date can't pay this.")
    tab.click("Record the payment")
    expect tab.is_visible(
      "Too little had arrived by then to pay this and cover the other purchases. “Roof appeal” came on 2027-03-03."
    )

    tab.type("Amount paid", "70")
    expect tab.texts(css("dialog .lines a")) == ["Collections"]
    tab.click("Record the payment")
    expect sources_of(ann, slates) == "£70.00 from Collections"
    expect ann.send(Server.gifts.one(collections)).history.last()?.text
      == "marked “Slates” as paid, with £70.00 from Collections."
  })
}

// The slates were approved on 1 March. It's now the 3rd, and they've moved to a gift that came
// today.
fn late_slates(tess: TestClient, ann: TestClient, bo: TestClient) -> Text {
  _ = [give(tess, "Collections", 100, []), give(tess, "Legacy", 100, [], on: "2027-02-10")]
  slates = approved(ann, bo, "Slates", 80, "Roof")
  wait(48h)
  _ = give(tess, "Roof appeal", 80, ["Roof"], on: "2027-03-03")
  expect sources_of(tess, slates) == "£80.00 from Roof appeal"
  slates
}

// Each gift in the dialog, and then its amount.
fn shown(tab: BrowserTab) -> List<Text> { tab.texts(css("dialog .lines a, dialog .lines .number")) }

// The correction reaches the server while the press is on its way.
fn press_and_correct(tab: BrowserTab, tess: TestClient, id: Text, gift: Gift) {
  tab.set_network(:late_request(1s))
  tab.click("Record the payment")
  correct_to(tess, id, gift)
  wait(5s)
}

test "a late bill is refused if its gifts change while the press is on its way" with test_tabs {
  play(() => {
    (tess, (ann, bo, _)) = (treasurer(), trustees())
    slates = late_slates(tess, ann, bo)
    tab = open_bill(tess, slates, "80", on: "2027-03-02")
    expect shown(tab) == ["Collections", "£80.00"]

    (corrected, lines, paid_with) = each(
      (gift_of("Collections", 100, ["Music"]), "Legacy £80.00", "£80.00 from Legacy"),
      (
        gift_of("Collections", 50, []),
        "Collections £50.00 Legacy £30.00",
        "£50.00 from Collections and £30.00 from Legacy",
      ),
    )
    press_and_correct(tab, tess, id_of_gift(tess, "Collections"), corrected)
    expect stage_of(tess, slates) is :approved
    expect tess.send(Server.purchases.one(slates)).history.all(it => not it.text.contains("paid"))
    expect tab.screen().contains("changed since") and shown(tab).join(" ") == lines

    tab.click("Record the payment")
    expect stage_of(tess, slates) is :paid and sources_of(tess, slates) == paid_with
  })
}

test "a late bill whose gifts change on the screen takes a second press" with test_tabs {
  play(() => {
    (tess, (ann, bo, _)) = (treasurer(), trustees())
    slates = late_slates(tess, ann, bo)
    tab = open_bill(tess, slates, "80", on: "2027-03-02")
    correct_to(tess, id_of_gift(tess, "Collections"), gift_of("Collections", 100, ["Music"]))
    wait(5s)
    expect shown(tab) == ["Legacy", "£80.00"]
    tab.click("Record the payment")
    expect stage_of(tess, slates) is :approved
    tab.click("Record the payment")
    expect stage_of(tess, slates) is :paid and sources_of(tess, slates) == "£80.00 from Legacy"
  })
}

test "a late bill is paid if what was shown still stands when the press arrives" with test_tabs {
  play(() => {
    (tess, (ann, bo, _)) = (treasurer(), trustees())
    slates = late_slates(tess, ann, bo)
    (tab, legacy) = (open_bill(tess, slates, "80", on: "2027-03-02"), id_of_gift(tess, "Legacy"))
    press_and_correct(tab, tess, legacy, gift_of("Legacy", 90, [], on: "2027-02-10"))
    expect stage_of(tess, slates) is :paid and sources_of(tess, slates) == "£80.00 from Collections"
  })
}

test "a late bill can't take what another approved purchase needs" with test_tabs {
  play(() => {
    (tess, (ann, bo, _)) = (treasurer(), trustees())
    slates = late_slates(tess, ann, bo)
    piano = approved(ann, bo, "Piano", 130, "Music")
    tab = open_bill(tess, slates, "80", on: "2027-03-02")
    tab.click("Record the payment")
    expect tab.screen().contains("Too little had arrived by then")
    expect pay(tess, slates, 70.01, on: "2027-03-02") fails e and e.field == "paid_on"

    tab.type("Amount paid", "70")
    tab.click("Record the payment")
    expect stage_of(tess, slates) is :paid and sources_of(tess, slates) == "£70.00 from Collections"
    expect sources_of(tess, piano) == "£30.00 from Collections and £100.00 from Legacy"
  })
}

test "nothing is recorded until the sources for what's typed are on the screen" with test_tabs {
  play(() => {
    (tess, (ann, bo, _)) = (treasurer(), trustees())
    slates = late_slates(tess, ann, bo)
    tab = tess.open_tab("/purchases/{slates}")

    // The dialog is opened by hand, so that its first reply can be held. Only one reply is, and
    // each digit asks for another.
    typed: (Text, Text)? = each(none, ("Paid on", "2027-03-02"), ("Amount paid", "7"))
    if typed is none { tab.set_network(:late_reply(1s), only: "bills/preview") }
    tab.click("Mark as paid")
    if typed is some((field, text)) {
      tab.set_network(:late_reply(1s), only: "bills/preview")
      tab.type(field, text)
    }

    expect shown(tab).is_empty()
    tab.press_in("Amount paid", "enter")
    expect stage_of(tess, slates) is :approved and tab.is_disabled("Record the payment")
    wait(5s)
    expect stage_of(tess, slates) is :approved and shown(tab).size == 2

    lines = shown(tab)
    tab.click("Record the payment")
    expect stage_of(tess, slates) is :paid
      and sources_of(tess, slates) == "{lines[1]} from {lines[0]}"
  })
}

test "trustees are told when approving one proposal would leave another short" with test_tabs {
  play(() => {
    (tess, (ann, _, _)) = (treasurer(), trustees())
    _ = give(tess, "Collections", 100, [])
    _ = [
      propose(ann, "Piano", 70, "Music"),
      propose(ann, "Crayons", 20, "Children"),
      propose(ann, "Organ", 900, "Music"),
    ]
    tab = ann.open_tab("/purchases/{propose(ann, "Slates", 80, "Roof")}")
    expect tab.texts(css(".squeezed li")) == ["Piano would be £50.00 short."]
  })
}

// ## Several bills

test "a deposit leaves the rest set aside, and a last bill frees what it doesn't take"
    with test_tabs {
  set_time_limit(120s)
  play(() => {
    roof = roof_approved()
    tab = open_bill(roof.tess, roof.id)
    expect not tab.is_checked("More is to come")
    tab.type("Amount paid", "1500")
    tab.type("Cheque number or reference", "100231")
    tab.click("More is to come")
    expect tab.is_visible("The other £3,500.00 stays set aside.")
    tab.click("Record the payment")
    expect tab.texts(css("hgroup .badge, .stats dd"))
      == ["Part paid", "£5,000.00", "£1,500.00", "£0.00", "£3,500.00"]
    expect tab.texts(css(".money > .lines a, .money > .lines .number"))
      == ["Roof appeal", "£2,500.00", "Legacy", "£1,000.00"]
    expect tab.texts(css(".minutes p")).reversed()[..2] == [
      "“Re-roof” now has £3,500.00 left to pay, set aside as £2,500.00 from Roof appeal and £1,000.00 from Legacy.",
      "Tess marked “Re-roof” as part paid, with £1,500.00 from Roof appeal.",
    ]

    expect roof.ann.send(Server.proposals.preview("Music", 2000.01)) is :short(why)
      and why.short_by == 0.01
    wait(24h)
    _ = give(roof.tess, "Slate fund", 1000, ["Roof"], on: "2027-03-03")
    expect sources_of(roof.ann, roof.id)
      == "£2,500.00 from Roof appeal and £1,000.00 from Slate fund"

    wait(24h)
    tab.click("Mark as paid")
    expect tab.value("Amount paid") == "3500.00" and not tab.is_checked("More is to come")
    tab.type("Amount paid", "3200")
    tab.click("Record the payment")
    expect roof.figures() == "Paid: 5000.00 4700.00 0.00 0.00"
    expect tab.texts(css(".bill p, .bill a, .bill .number")) == [
      "£1,500.00 was paid on 2 March 2027, with the reference 100231. Its sources are fixed.",
      "Roof appeal",
      "£1,500.00",
      "£3,200.00 was paid on 4 March 2027. Its sources are fixed.",
      "Roof appeal",
      "£2,500.00",
      "Slate fund",
      "£700.00",
    ]
    expect roof.free() == ["Roof appeal 0.00", "Legacy 3000.00", "Slate fund 300.00"]
    expect roof.ann.send(Server.purchases.list())[0].amount == 4700
  })
}

test "a bill can't be more than is left, and a purchase stays part paid with nothing left"
    with test_tabs {
  play(() => {
    roof = roof_begun()
    expect pay(roof.tess, roof.id, 3500.01, on: "2027-03-02") fails e
      and e.message.contains("Only £3,500.00 is left")
    pay(roof.tess, roof.id, 3500, on: "2027-03-02", more: true)
    expect roof.figures() == "Part paid: 5000.00 5000.00 0.00 0.00"
    expect pay(roof.tess, roof.id, 0.01, on: "2027-03-02") fails e and e.field == "amount"
    expect roof.tess.open_tab("/purchases/{roof.id}")
      .is_visible("Nothing is left to pay. A further bill would need an increase.")
  })
}

test "a late deposit can't take what another purchase needs, and the rest can use later gifts" {
  play(() => {
    (tess, (ann, bo, _)) = (treasurer(), trustees())
    slates = late_slates(tess, ann, bo)
    _ = approved(ann, bo, "Piano", 170, "Music")
    expect pay(tess, slates, 30.01, on: "2027-03-02", more: true) fails e and e.field == "paid_on"
    pay(tess, slates, 30, on: "2027-03-02", more: true)
    expect sources_of(tess, slates) == "£50.00 from Roof appeal"
  })
}

// The second press crosses the first, or comes once the news has, or after yet more entries.
type Timing = together | later | after_typing | after_choosing

test "two treasurers can't enter one cheque twice" with test_tabs {
  play(() => {
    (roof, tom) = (roof_begun(), joined("Tom", [:treasurer]))
    first = open_bill(roof.tess, roof.id, "500", more: true)
    second = open_bill(tom, roof.id, "500", more: true)
    for tab in [first, second] { expect shown(tab) == ["Roof appeal", "£500.00"] }
    timing = each(Timing.all)
    if timing is :together {
      second.set_network(:late_request(1s))
      second.click("Record the payment")
    }

    first.click("Record the payment")
    wait(5s)
    if timing is :after_typing {
      for amount in ["50", "500"] { second.type("Amount paid", amount) }
    }

    if timing is :after_choosing { second.type("Pay first from", "Legacy (£3,000.00)") }
    if timing is not :together { second.click("Record the payment") }
    expect roof.figures() == "Part paid: 5000.00 2000.00 0.00 3000.00"
    expect second.screen().contains("changed")
    expect second.texts(css(".recorded li"))
      == ["£1,500.00 was paid on 2 March 2027.", "£500.00 was paid on 2 March 2027."]

    // It may really be another cheque.
    second.click("Record the payment")
    expect roof.figures() == "Part paid: 5000.00 2500.00 0.00 2500.00"
  })
}

// ## Choosing a gift

fn last_minute(person: TestClient, id: Text) -> Text? {
  person.send(Server.purchases.one(id)).history.last()?.text
}

fn offered(tab: BrowserTab) -> List<Text> { tab.texts(css("dialog option")) }

test "the dialog offers the gifts that could pay, and opens on the book's choice" with test_tabs {
  play(() => {
    organ = organ_approved()
    tab = open_bill(organ.tess, organ.id)
    expect offered(tab)
      == ["Let the book decide", "Concert (£500.00)", "Bequest (£500.00)", "Collections (£300.00)"]
    expect tab.value("Pay first from") == ""
    if each(false, true) {
      for label in ["Bequest (£500.00)", "Let the book decide"] {
        tab.type("Pay first from", label)
      }
    }

    expect shown(tab) == ["Concert", "£500.00"]
    expect tab.texts(css(".squeezed li")) == ["Toys would be £200.00 short."]
    tab.click("Record the payment")
    expect sources_of(organ.ann, organ.id) == "£500.00 from Concert"
    expect last_minute(organ.ann, organ.id) == "marked “Organ” as paid, with £500.00 from Concert."
  })
}

test "the sources and the warning follow the choice, and the minute names it" with test_tabs {
  play(() => {
    organ = organ_approved()
    tab = open_bill(organ.tess, organ.id)
    tab.set_network(:late_reply(1s), only: "bills/preview")
    tab.type("Pay first from", "Bequest (£500.00)")
    expect shown(tab).is_empty() and tab.is_disabled("Record the payment")
    wait(5s)
    expect shown(tab) == ["Bequest", "£500.00"] and tab.count(css(".squeezed")) == 0
    tab.click("Record the payment")
    expect stage_of(organ.ann, organ.id) is :paid
    expect organ.ann.send(Server.gifts.list()).last()?.free == 500
    expect organ.ann.send(Server.purchases.one(organ.toys)).forecast is some(:covered(_))
    expect tab.texts(css(".minutes p")).last()
      == "Tess marked “Organ” as paid, with £500.00 from Bequest. The treasurer chose Bequest to pay first."
  })
}

test "a choice is for one bill alone" with test_tabs {
  play(() => {
    organ = organ_approved()
    tab = open_bill(organ.tess, organ.id)
    tab.type("Pay first from", "Bequest (£500.00)")
    tab.click("Cancel")
    tab.click("Mark as paid")
    expect tab.value("Pay first from") == ""
    tab.type("Amount paid", "200")
    tab.type("Pay first from", "Collections (£300.00)")
    tab.click("More is to come")
    tab.click("Record the payment")

    tab.click("Mark as paid")
    expect tab.value("Pay first from") == "" and offered(tab).last() == "Collections (£100.00)"
    expect shown(tab) == ["Concert", "£300.00"]
    tab.visit("/gifts/{organ.concert}")
    expect tab.texts(css(".uses a, .uses .badge, .uses .number"))
      == ["Organ", "Set aside", "£300.00"]
  })
}

test "a bill is refused if the chosen gift is corrected, and a second press saves it"
    with test_tabs {
  play(() => {
    (organ, tom) = (organ_approved(), joined("Tom", [:treasurer]))
    (tab, corrected) = (open_bill(organ.tess, organ.id), gift_of("Collections", 250, []))
    tab.type("Pay first from", "Collections (£300.00)")
    expect shown(tab) == ["Collections", "£300.00", "Concert", "£200.00"]
    if each(true, false) {
      press_and_correct(tab, tom, organ.collections, corrected)
    } else {
      correct_to(tom, organ.collections, corrected)
      wait(5s)
      tab.click("Record the payment")
    }

    expect stage_of(tom, organ.id) is :approved and tab.screen().contains("changed")
    expect tab.value("Pay first from") == organ.collections
    expect shown(tab) == ["Collections", "£250.00", "Concert", "£250.00"]
    tab.click("Record the payment")
    expect sources_of(tom, organ.id) == "£250.00 from Collections and £250.00 from Concert"
  })
}

test "the dialog says why a choice is refused, and keeps what was entered" with test_tabs {
  play(() => {
    organ = organ_approved()
    for trustee in [organ.ann, organ.bo] { vote(trustee, organ.toys) }
    tab = open_bill(organ.tess, organ.id, "450")
    tab.type("Cheque number or reference", "100231")
    tab.type("Pay first from", "Concert (£500.00)")
    why = "Paying £450.00 from “Concert” would leave the chapel £150.00 short of what's approved for “Toys”."
    expect tab.is_visible(why) and shown(tab).is_empty()
    tab.click("Record the payment")
    expect stage_of(organ.ann, organ.id) is :approved and tab.texts(css(".field-error")) == [why]
    expect ["Amount paid", "Cheque number or reference", "Pay first from"].map(it => tab.value(it))
      == ["450", "100231", organ.concert]

    tab.type("Pay first from", "Bequest (£500.00)")
    expect not tab.is_visible(why)
    tab.click("Record the payment")
    expect sources_of(organ.ann, organ.id) == "£450.00 from Bequest"
  })
}

test "a chosen gift that goes off offer isn't swapped for the book's choice" with test_tabs {
  play(() => {
    organ = organ_approved()
    tab = open_bill(organ.tess, organ.id)
    tab.type("Pay first from", "Bequest (£500.00)")
    press_and_correct(tab, organ.tess, organ.bequest, gift_of("Bequest", 500, ["Roof"]))
    tab.click("Record the payment")
    expect stage_of(organ.ann, organ.id) is :approved
    expect tab.is_visible("“Bequest” doesn't allow Music.")
    expect tab.value("Pay first from") == organ.bequest
      and offered(tab).last() == "Bequest (no longer on offer)"

    correct_to(organ.tess, organ.bequest, gift_of("Bequest", 500, ["Music"]))
    wait(5s)
    expect tab.value("Pay first from") == organ.bequest and shown(tab) == ["Bequest", "£500.00"]
  })
}

test "a chosen gift is listed first, and a refund reaches it last" {
  play(() => {
    organ = organ_approved()
    pay(organ.tess, organ.id, 500, first: organ.collections)
    expect sources_of(organ.ann, organ.id) == "£300.00 from Collections and £200.00 from Concert"
    refund(organ.tess, organ.id, 0, 250, on: "2027-03-01")
    shares = organ.ann.send(Server.purchases.one(organ.id)).bills[0].refunds[0].shares
    expect sources.describe_return(shares) == "£200.00 to Concert and £50.00 to Collections"
  })
}

test "an unpaid purchase moves off a chosen gift, and that's minuted" {
  play(() => {
    organ = organ_approved()
    gutters = approved(organ.ann, organ.bo, "Gutters", 300, "Roof")
    expect sources_of(organ.ann, gutters) == "£100.00 from Slate fund and £200.00 from Bequest"
    pay(organ.tess, organ.id, 500, first: organ.bequest)
    expect sources_of(organ.ann, organ.id) == "£500.00 from Bequest"
    expect sources_of(organ.ann, gutters) == "£100.00 from Slate fund and £200.00 from Collections"
    expect last_minute(organ.ann, gutters)
      == "“Gutters” now takes £200.00 from Collections, in place of £200.00 from Bequest, now that “Organ” is paid."
  })
}

test "the remainder takes the oldest gift, apart from what an approved purchase can't do without" {
  play(() => {
    organ = organ_approved()
    for trustee in [organ.ann, organ.bo] { vote(trustee, organ.toys) }
    expect sources_of(organ.ann, organ.id) == "£500.00 from Bequest"
    pay(organ.tess, organ.id, 500, first: give(organ.tess, "Recital", 50, ["Music"]))
    expect sources_of(organ.ann, organ.id)
      == "£50.00 from Recital, £300.00 from Concert and £150.00 from Bequest"
    expect sources_of(organ.ann, organ.toys) == "£200.00 from Concert and £300.00 from Collections"
  })
}

// The preview and the press both give this reason, and nothing is saved.
fn Organ.refuses(self, amount: Amount, first: Text, why: Text, on: Str = "2027-03-01") {
  expect @tess.send(Server.bills.preview(@id, amount, day(on), false, first)) == :refused(why)
  expect pay(@tess, @id, amount, on, first: first) fails e and e.message == why
  expect @ann.send(Server.purchases.one(@id)).bills.is_empty()
}

test "a chosen gift can't leave an approved purchase short" {
  play(() => {
    organ = organ_approved()
    for trustee in [organ.ann, organ.bo] { vote(trustee, organ.toys) }
    organ.refuses(
      300.01,
      organ.concert,
      "Paying £300.01 from “Concert” would leave the chapel £0.01 short of what's approved for “Toys”.",
    )
    pay(organ.tess, organ.id, 300, first: organ.concert)
    expect sources_of(organ.ann, organ.id) == "£300.00 from Concert"
  })
}

test "a gift that isn't on offer can't be chosen" {
  play(() => {
    organ = organ_approved()
    pay(organ.tess, approved(organ.ann, organ.bo, "Lead", 500, "Roof"), 500, first: organ.bequest)
    organ.refuses(50, organ.bequest, "All of “Bequest” has been spent.")
    organ.refuses(50, organ.slate_fund, "“Slate fund” doesn't allow Music.")
    for id in ["", organ.toys] {
      organ.refuses(50, id, "The gift that you chose isn't in the book.")
    }
  })
}

test "a chosen gift can't pay with money that it didn't hold on the bill's date" {
  play(() => {
    organ = organ_approved()
    lead = approved(organ.ann, organ.bo, "Lead", 400, "Roof")
    pay(organ.tess, lead, 400, first: organ.bequest)
    wait(48h)
    refund(organ.tess, lead, 0, 150, on: "2027-03-03")
    organ.refuses(
      50,
      give(organ.tess, "Recital", 50, ["Music"], on: "2027-03-02"),
      "“Recital” came on 2027-03-02, so it can't pay a bill of an earlier date.",
    )
    organ.refuses(
      100.01,
      organ.bequest,
      "“Bequest” has only £100.00 for a bill of that date. The rest of it was refunded later.",
    )

    // Nor can the other gifts, so the remainder passes over Recital.
    pay(organ.tess, organ.id, 320, more: true, first: organ.collections)
    expect organ.ann.send(Server.purchases.one(organ.id)).bills[0].sources.map(it => it.title)
      == ["Collections", "Concert"]
  })
}

test "a late bill that no gift could pay isn't blamed on the choice" {
  play(() => {
    (tess, (ann, bo, _)) = (treasurer(), trustees())
    slates = late_slates(tess, ann, bo)
    _ = approved(ann, bo, "Piano", 140, "Music")
    tiles = give(tess, "Tiles", 10, ["Roof"])
    expect pay(tess, slates, 70.01, on: "2027-03-02", first: tiles) fails e
      and e.message.starts_with("Too little had arrived by then")
    pay(tess, slates, 70, on: "2027-03-02", first: tiles)
    expect sources_of(tess, slates) == "£10.00 from Tiles and £60.00 from Collections"
  })
}

test "a bill isn't saved with the sources that were shown for another choice" {
  play(() => {
    organ = organ_approved()
    payment = Payment { amount: 500, paid_on: day("2027-03-01") }
    seen = bill(organ.tess, organ.id, payment, first: organ.bequest).value
    swapped = Seen.of(ShownBill { ..seen, first_gift: each(none, some(organ.collections)) })
    expect organ.tess.send(Server.bills.pay(swapped, payment, false)) fails e
      and e.message.contains("changed since")
  })
}

// ## Two cheques of one date

// Organ is approved on 1 March, and so is Toys unless it's late. It's now the 2nd, and Toys has
// moved to a gift that came today. Returns the treasurer and the two ids.
fn two_cheques(is_toys_late: Bool = false) -> (TestClient, Text, Text) {
  (tess, (ann, bo, _)) = (treasurer(), trustees())
  _ = give(tess, "Concert", 100, ["Music", "Children"], on: "2027-01-01")
  _ = give(tess, "Bequest", 100, ["Music", "Roof"])
  organ = approved(ann, bo, "Organ", 100, "Music")
  if is_toys_late { wait(24h) }
  toys = approved(ann, bo, "Toys", 100, "Children")
  if not is_toys_late { wait(24h) }
  _ = give(tess, "Sunday school", 100, ["Children"], on: "2027-03-02")
  (tess, organ, toys)
}

fn warned_of(tab: BrowserTab) -> List<Text> { tab.texts(css(".crowded-out li")) }

test "the dialog warns of a cheque that would lose its date, and a press still saves the bill"
    with test_tabs {
  play(() => {
    (tess, organ, toys) = two_cheques()
    tab = open_bill(tess, organ, on: "2027-03-01")
    expect shown(tab) == ["Concert", "£100.00"]
    expect warned_of(tab) == ["Toys has £100.00 left to pay."]
    expect tab.has_text(css(".crowded-out"), "enter that cheque first, or choose another gift")
    tab.click("Record the payment")
    expect stage_of(tess, organ) is :paid and sources_of(tess, organ) == "£100.00 from Concert"
    expect pay(tess, toys, 100) fails e and e.message.starts_with("Too little had arrived by then")
  })
}

test "the warning follows the amount, the date and the choice" with test_tabs {
  play(() => {
    (tess, organ, _) = two_cheques()
    _ = give(tess, "Pennies", 40, ["Children"])
    tab = open_bill(tess, organ, on: "2027-03-01")
    for (field, typed, is_warned) in [
      ("Amount paid", "40", false),
      ("Amount paid", "40.01", true),
      ("Paid on", "2027-03-02", false),
      ("Paid on", "2027-03-01", true),
      ("Pay first from", "Bequest (£100.00)", false),
    ] {
      tab.type(field, typed)
      expect not shown(tab).is_empty() and warned_of(tab).is_empty() != is_warned
    }
  })
}

test "either of the warning's suggestions saves both cheques at their date" with test_tabs {
  play(() => {
    (tess, organ, toys) = two_cheques()
    is_toys_first = each(false, true)
    for id in if is_toys_first { [toys, organ] } else { [organ, toys] } {
      tab = open_bill(tess, id, on: "2027-03-01")
      if id == organ and not is_toys_first { tab.type("Pay first from", "Bequest (£100.00)") }
      expect not shown(tab).is_empty() and tab.count(css(".crowded-out")) == 0
      tab.click("Record the payment")
    }

    expect sources_of(tess, organ) == "£100.00 from Bequest" and stage_of(tess, organ) is :paid
    expect sources_of(tess, toys) == "£100.00 from Concert" and stage_of(tess, toys) is :paid
  })
}

test "there's no warning of a purchase that hadn't been approved by the bill's date"
    with test_tabs {
  play(() => {
    (tess, organ, _) = two_cheques(is_toys_late: true)
    tab = open_bill(tess, organ, on: "2027-03-01")
    expect shown(tab) == ["Concert", "£100.00"] and tab.count(css(".crowded-out")) == 0
  })
}

// ## Closing

test "a part-paid purchase can't be withdrawn, and closing it frees the rest" with test_tabs {
  play(() => {
    roof = roof_begun()
    gutters = approved(roof.ann, roof.bo, "Gutters", 200, "Roof")
    expect withdraw_as(roof.tess, roof.id) fails e
      and e.message == "This has already been part paid."
    expect close(roof.ann, roof.id) fails e
      and e.message == "Only a treasurer can close a purchase."
    expect close(roof.tess, gutters) fails e
      and e.message == "Nothing has been paid, so withdraw it."

    tab = roof.tess.open_tab("/purchases/{roof.id}")
    expect not tab.is_visible("Withdraw")
    tab.click("Close the purchase")
    expect tab.screen().contains("That frees the £3,500.00 that's left.")
    tab.type("Reason", "The builder has retired.")
    tab.click("Close it")
    expect roof.figures() == "Paid: 5000.00 1500.00 0.00 0.00"
    expect tab.is_visible("Tess closed “Re-roof” with £3,500.00 unspent: The builder has retired.")
    expect roof.free() == ["Roof appeal 2300.00", "Legacy 3000.00"]
    expect close(roof.tess, roof.id) fails e and e.message == "This has already been paid."
  })
}

test "a closing is refused if there's a bill that the treasurer hadn't seen" {
  play(() => {
    roof = roof_begun()
    stale = closing(roof.tess, roof.id)
    pay(roof.tess, roof.id, 500, on: "2027-03-02", more: true)
    expect roof.tess.send(Server.bills.close(stale, "Done.")) fails e and e.message == unseen_entry
    expect roof.figures() == "Part paid: 5000.00 2000.00 0.00 3000.00"
  })
}
