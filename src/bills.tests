import test_tabs { css }
import server/scenarios { TestClient, becomes_true, wait }
import ./gifts
import ./main { play }
import ./scenes {
  approved, bill, day, give, pay, propose, sources_of, stage_of, treasurer, trustees, vote,
}

with scenarios

test "a smaller bill is paid from the narrowest gifts, and frees the rest" with test_tabs {
  play(() => {
    (tess, (ann, bo, _)) = (treasurer(), trustees())
    _ = [give(tess, "Collections", 200, []), give(tess, "Roof appeal", 100, ["Roof"])]
    id = approved(ann, bo, "Slates", 250, "Roof")
    expect not ann.open_tab("/purchases/{id}").is_visible("Mark as paid")

    tab = tess.open_tab("/purchases/{id}")
    tab.click("Mark as paid")
    tab.type("Amount paid", "250.01")
    tab.click("Record the payment")
    expect tab.is_visible("The trustees approved £250.00. The rest needs a purchase of its own.")
    tab.type("Amount paid", "130")
    expect tab.texts(css("dialog .lines .number")) == ["£100.00", "£30.00"]
    expect tab.is_visible("That frees the other £120.00.")
    tab.type("Cheque number or reference", "100231")
    tab.click("Record the payment")
    expect tab.texts(css(".money > p"))
      == ["£130.00 was paid on 1 March 2027, with the reference 100231. Its sources are fixed."]
    expect sources_of(ann, id) == "£100.00 from Roof appeal and £30.00 from Collections"
    _ = approved(ann, bo, "Piano", 170, "Music")
    tab.click("Purchases")
    expect tab.texts(css("tbody td:last-child")) == ["£170.00", "£130.00"]
  })
}

// The hymn books are on the legacy, which is the only gift that could buy the toys.
fn hymns_and_toys(tess: TestClient, ann: TestClient, bo: TestClient) -> (Text, Text) {
  _ = give(tess, "Legacy", 100, ["Music", "Children"], on: "2020-01-01")
  _ = give(tess, "Concert", 100, ["Music", "Roof"])
  (approved(ann, bo, "Hymn books", 80, "Music"), propose(ann, "Toys", 60, "Children"))
}

test "a paid bill doesn't move to make room, and the treasurer is warned of that" with test_tabs {
  play(() => {
    (tess, (ann, bo, _)) = (treasurer(), trustees())
    (hymns, toys) = hymns_and_toys(tess, ann, bo)
    tab = tess.open_tab("/purchases/{hymns}")
    tab.click("Mark as paid")
    expect tab.texts(css(".squeezed li")) == ["Toys would be £40.00 short."]
    tab.click("Record the payment")

    for trustee in [ann, bo] { vote(trustee, toys) }
    expect stage_of(tess, toys) is :open
    expect sources_of(tess, hymns) == "£80.00 from Legacy"
  })
}

test "a bill isn't paid from sources that the treasurer hasn't seen" with test_tabs {
  play(() => {
    (tess, (ann, bo, _)) = (treasurer(), trustees())
    (hymns, toys) = hymns_and_toys(tess, ann, bo)
    (stale, tab) = (bill(tess, hymns), tess.open_tab("/purchases/{hymns}"))
    tab.click("Mark as paid")
    for trustee in [ann, bo] { vote(trustee, toys) }
    payment = Payment { amount: 80, paid_on: day("2027-03-01") }
    expect tess.send(Server.bills.pay(stale, payment)) fails e
      and e.message.contains("changed since")

    expect becomes_true(15s, () => tab.texts(css("dialog .lines a")) == ["Legacy", "Concert"])
    tab.click("Record the payment")
    expect stage_of(tess, hymns) is :approved
    tab.click("Record the payment")
    expect stage_of(tess, hymns) is :paid
  })
}

test "a bill is paid once, by the treasurer, between its approval and today" {
  play(() => {
    (tess, (ann, bo, _)) = (treasurer(), trustees())
    (hymns, toys) = hymns_and_toys(tess, ann, bo)
    wait(48h)
    expect pay(tess, toys, 60) fails e and e.message == "This hasn't been approved yet."
    expect pay(ann, hymns, 80) fails e and e.message == "Only a treasurer can mark a bill as paid."
    expect pay(tess, hymns, 80, on: "2027-02-28") fails e
      and e.message.contains("before the trustees")
    expect pay(tess, hymns, 80, on: "2027-03-04") fails e and e.message.contains("still to come")
    pay(tess, hymns, 80, on: "2027-03-03")
    expect pay(tess, hymns, 80) fails e and e.message == "This has already been paid."
  })
}

test "a bill that's marked late shows the gifts of its day, and is refused if those are taken"
    with test_tabs {
  play(() => {
    (tess, (ann, bo, _)) = (treasurer(), trustees())
    collections = give(tess, "Collections", 100, [])
    slates = approved(ann, bo, "Slates", 80, "Roof")
    wait(48h)
    _ = give(tess, "Roof appeal", 80, ["Roof"], on: "2027-03-03")
    _ = approved(ann, bo, "Piano", 30, "Music")

    tab = tess.open_tab("/purchases/{slates}")
    tab.click("Mark as paid")
    expect tab.texts(css("dialog .lines a")) == ["Roof appeal"]
    tab.type("Paid on", "2027-03-02")
    expect tab.is_visible("The gifts that had arrived by that date can't pay this.")
    tab.click("Record the payment")
    expect tab.is_visible(
      "Too little had arrived by then to pay this and cover the other purchases. “Roof appeal” came on 2027-03-03."
    )

    tab.type("Amount paid", "70")
    expect tab.texts(css("dialog .lines a")) == ["Collections"]
    tab.click("Record the payment")
    expect sources_of(ann, slates) == "£70.00 from Collections"
    expect ann.send(Server.gifts.one(collections)).history.last()?.text
      == "marked “Slates” as paid, with £70.00 from Collections."
  })
}

test "trustees are told when approving one proposal would leave another short" with test_tabs {
  play(() => {
    (tess, (ann, _, _)) = (treasurer(), trustees())
    _ = give(tess, "Collections", 100, [])
    _ = [
      propose(ann, "Piano", 70, "Music"),
      propose(ann, "Crayons", 20, "Children"),
      propose(ann, "Organ", 900, "Music"),
    ]
    tab = ann.open_tab("/purchases/{propose(ann, "Slates", 80, "Roof")}")
    expect tab.texts(css(".squeezed li")) == ["Piano would be £50.00 short."]
  })
}
