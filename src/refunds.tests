import test_tabs { css }
import server/scenarios { wait }
import ../share/proposal { Payment }
import ./bills { ShownBill }
import ./gift_records { remove_as }
import ./gifts
import ./main { play }
import ./people { joined }
import ./sample { Roof, roof_begun, Slates, slates_proposed }
import ./scenes {
  approved, ask_more, bill, closing, correct_to, day, gift_of, give, id_of_gift, pay, refund,
  refunding, repayment, sources_of, stage_of, vote,
}
import ./unseen { unseen_entry }

with scenarios

// The last bill of £3,500 is paid on 10 March, which is today.
fn roof_paid() -> Roof {
  roof = roof_begun()
  wait(24h * 8)
  pay(roof.tess, roof.id, 3500, on: "2027-03-10")
  expect sources_of(roof.ann, roof.id) == "£2,500.00 from Roof appeal and £1,000.00 from Legacy"
  roof
}

test "a refunded deposit is left to pay again, but only from the refund's date" {
  play(() => {
    roof = roof_begun()
    wait(72h)
    refund(roof.tess, roof.id, 0, 1500, on: "2027-03-05")
    expect roof.figures() == "Part paid: 5000.00 1500.00 1500.00 5000.00"
    expect sources_of(roof.ann, roof.id) == "£4,000.00 from Roof appeal and £1,000.00 from Legacy"

    for amount in [Amount(5000), Amount(3500.01)] {
      expect pay(roof.tess, roof.id, amount, on: "2027-03-04") fails e
        and e.message.contains("£3,500.00 at most")
    }

    pay(roof.tess, roof.id, 5000, on: "2027-03-05")
    expect roof.figures() == "Paid: 5000.00 6500.00 1500.00 0.00"
  })
}

test "a bill that's dated before a refund takes no more of a gift than it then held" {
  play(() => {
    roof = roof_begun()
    wait(72h)
    refund(roof.tess, roof.id, 0, 1500, on: "2027-03-05")
    pay(roof.tess, roof.id, 3500, on: each("2027-03-01", "2027-03-04"))
    expect sources_of(roof.ann, roof.id) == "£2,500.00 from Roof appeal and £1,000.00 from Legacy"
  })
}

test "refunds go back to the last listed gift first, and no further than the bill" {
  play(() => {
    roof = roof_paid()
    wait(24h * 10)
    (tess, id) = (roof.tess, roof.id)
    expect refund(tess, id, 1, 1200, on: "2027-03-09") fails e
      and e.message == "That's before the bill was paid."
    expect refund(tess, id, 1, 1200, on: "2027-03-21") fails e
      and e.message.contains("still to come")
    expect refund(tess, id, 2, 1200, on: "2027-03-20") fails e and e.kind is :not_found
    by_ann = Server.refunds.record(refunding(tess, id, 1, 1200), repayment(1200, on: "2027-03-20"))
    expect roof.ann.send(by_ann) fails e and e.message == "Only a treasurer can record a refund."

    refund(tess, id, 1, 1200, on: "2027-03-20")
    expect roof.free() == ["Roof appeal 200.00", "Legacy 3000.00"]
    expect roof.figures() == "Paid: 5000.00 5000.00 1200.00 0.00"
    expect sources_of(roof.ann, id) == "£2,500.00 from Roof appeal and £1,000.00 from Legacy"

    expect refund(tess, id, 1, 2300.01, on: "2027-03-20") fails e
      and e.message == "Only £2,300.00 of this bill is left to refund."
    refund(tess, id, 1, 2300, on: "2027-03-20")
    expect roof.free() == ["Roof appeal 2500.00", "Legacy 3000.00"]
  })
}

test "refunded money is free from the refund's date, and the gift had still paid it out" {
  play(() => {
    roof = roof_paid()
    wait(24h)
    gutters = approved(roof.ann, roof.bo, "Gutters", 200, "Roof")
    expect sources_of(roof.ann, gutters) == "£200.00 from Legacy"
    wait(24h * 9)
    refund(roof.tess, roof.id, 1, 1200, on: "2027-03-20")
    expect sources_of(roof.ann, gutters) == "£200.00 from Roof appeal"
    expect correct_to(
      roof.tess,
      id_of_gift(roof.tess, "Roof appeal"),
      gift_of("Roof appeal", 3800, ["Roof"]),
    ) fails e
      and e.message
        == "£4,000.00 of this gift has already been spent, whatever came back afterwards."

    (date, gift) = each(("2027-03-20", "Roof appeal"), ("2027-03-15", "Legacy"))
    pay(roof.tess, gutters, 200, on: date)
    expect sources_of(roof.ann, gutters) == "£200.00 from {gift}"
  })
}

test "a late bill is refused if it could only be paid from money that was refunded since" {
  play(() => {
    roof = roof_paid()
    piano = approved(roof.ann, roof.bo, "Piano", 2000, "Music")
    pay(roof.tess, piano, 2000, on: "2027-03-10")
    wait(24h)
    _ = give(roof.tess, "Bequest", 100, [], on: "2027-03-11")
    lamp = approved(roof.ann, roof.bo, "Lamp", 100, "Roof")
    wait(48h)
    refund(roof.tess, roof.id, 0, 100, on: "2027-03-13")
    _ = approved(roof.ann, roof.bo, "Toys", 100, "Children")
    expect sources_of(roof.ann, lamp) == "£100.00 from Roof appeal"
    expect pay(roof.tess, lamp, 0.01, on: "2027-03-12") fails e
      and e.message.contains("was only refunded later")
  })
}

test "a bill that's refunded in full still holds its gifts to its date, but not to its purpose" {
  play(() => {
    roof = roof_begun()
    refund(roof.tess, roof.id, 0, 1500, on: "2027-03-02")
    roof.tess.send(Server.bills.close(closing(roof.tess, roof.id), "It was never ordered."))
    wait(24h)
    (tess, appeal) = (roof.tess, id_of_gift(roof.tess, "Roof appeal"))
    expect remove_as(tess, appeal) fails e and e.message.contains("has to stay")
    correct_to(tess, appeal, gift_of("Roof appeal", 4000, ["Music"]))
    expect correct_to(tess, appeal, gift_of("Roof appeal", 4000, [], on: "2027-03-03")) fails e
      and e.message.contains("had arrived by then")

    // It was put right on the day, so on no day had the gift paid anything out.
    correct_to(tess, appeal, gift_of("Roof appeal", 1, ["Roof"]))
  })
}

test "a purchase stays Paid when its last bill is refunded in full, and takes nothing more" {
  play(() => {
    Slates { tess, ann, bo, id, .. } = slates_proposed()
    for trustee in [ann, bo] { vote(trustee, id) }
    pay(tess, id, 100)
    refund(tess, id, 0, 100, on: "2027-03-01")
    expect stage_of(ann, id) is :paid
    expect ann.send(Server.gifts.list()).map(it => it.free) == [1000]

    // `pay` asks for a preview first, which would be refused before this was sent.
    (seen, payment) = (
      Seen.of(ShownBill { id, entries: 2, paid_from: [] }),
      Payment { amount: 100, paid_on: day("2027-03-01") },
    )
    expect tess.send(Server.bills.pay(seen, payment, false)) fails e
      and e.message == "This has already been paid."
    expect ask_more(ann, id, 100) fails e and e.message == "This has already been paid."
  })
}

test "a bill, a refund or a closing is stale after a bill or a refund that wasn't seen" {
  play(() => {
    roof = roof_begun()
    (tess, id, payment) = (roof.tess, roof.id, Payment { amount: 5, paid_on: day("2027-03-02") })
    (paying, repaying, ending) =
      (bill(tess, id, payment), refunding(tess, id, 0, 5), closing(tess, id))
    if each(true, false) {
      refund(tess, id, 0, 5, on: "2027-03-02")
    } else {
      pay(tess, id, 5, on: "2027-03-02", more: true)
    }

    figures = roof.figures()
    expect tess.send(Server.bills.pay(paying, payment, false)) fails e and e.message == unseen_entry
    expect tess.send(Server.refunds.record(repaying, repayment(5, on: "2027-03-02"))) fails e
      and e.message == unseen_entry
    expect tess.send(Server.bills.close(ending, "Done.")) fails e and e.message == unseen_entry
    expect roof.figures() == figures
  })
}

test "a refund isn't saved with shares that weren't shown" {
  play(() => {
    roof = roof_paid()
    seen = refunding(roof.tess, roof.id, 1, 1000)
    expect roof.tess.send(Server.refunds.record(seen, repayment(1200, on: "2027-03-10"))) fails e
      and e.message.contains("changed since")
  })
}

// ## On the page

test "the dialog shows the shares first, and then the purchase and the gift show the refund"
    with test_tabs {
  play(() => {
    roof = roof_paid()
    wait(24h * 10)
    expect not roof.ann.open_tab("/purchases/{roof.id}").is_visible("Record a refund")
    tab = roof.tess.open_tab("/purchases/{roof.id}")
    tab.click("Record a refund of bill 2")
    tab.type("Reason", "Slates were returned.")
    tab.type("Amount refunded", "3500.01")
    tab.click("Record the refund")
    expect tab.is_visible("Only £3,500.00 of this bill is left to refund.")

    tab.set_network(:late_reply(1s), only: "refunds/preview")
    tab.type("Amount refunded", "1")
    expect tab.is_disabled("Record the refund")
    wait(5s)
    tab.type("Amount refunded", "1200")
    expect tab.texts(css("dialog .lines a, dialog .lines .number"))
      == ["Legacy", "£1,000.00", "Roof appeal", "£200.00"]
    tab.click("Record the refund")
    expect tab.texts(css("hgroup .badge, .stats dd"))
      == ["Paid", "£5,000.00", "£5,000.00", "£1,200.00", "£0.00"]
    expect tab.texts(css(".bill p, .bill a, .bill .number"))[3..] == [
      "£3,500.00 was paid on 10 March 2027. Its sources are fixed.",
      "Roof appeal",
      "£2,500.00",
      "Legacy",
      "£1,000.00",
      "£1,200.00 of it was refunded on 20 March 2027: Slates were returned.",
      "Legacy",
      "£1,000.00",
      "Roof appeal",
      "£200.00",
    ]

    tab.visit("/gifts/{id_of_gift(roof.tess, "Roof appeal")}")
    expect tab.texts(css(".stats dd")) == ["£4,000.00", "£3,800.00", "£0.00", "£200.00"]
    expect tab.is_visible("£200.00 has come back in refunds, and isn't counted as spent.")
    expect tab.texts(css(".uses small, .uses .number")) == [
      "Roof, paid on 2 March 2027", "£1,500.00",
      "Roof, paid on 10 March 2027", "£2,500.00",
      "Roof, refunded on 20 March 2027", "-£200.00",
    ]
    expect tab.texts(css(".uses .badge")) == ["Paid", "Paid", "Came back"]
    expect tab.texts(css(".minutes p")).last()
      == "Tess recorded a refund of the bill of 2027-03-10 for “Re-roof”, which returns £1,000.00 to Legacy and £200.00 to Roof appeal: Slates were returned."
    tab.click("Purchases")
    expect tab.texts(css("tbody td:last-child")) == ["£3,800.00"]
  })
}

test "two treasurers can't enter one refund twice" with test_tabs {
  play(() => {
    (roof, tom) = (roof_begun(), joined("Tom", [:treasurer]))
    (first, second) =
      (roof.tess.open_tab("/purchases/{roof.id}"), tom.open_tab("/purchases/{roof.id}"))
    for tab in [first, second] {
      tab.click("Record a refund of bill 1")
      tab.type("Amount refunded", "100")
      tab.type("Reason", "Overcharged.")
    }

    is_crossing = each(true, false)
    if is_crossing {
      second.set_network(:late_request(1s))
      second.click("Record the refund")
    }

    first.click("Record the refund")
    wait(5s)
    if not is_crossing { second.click("Record the refund") }
    expect roof.figures() == "Part paid: 5000.00 1500.00 100.00 3600.00"
    expect second.screen().contains("changed")
      and second.texts(css(".recorded li"))
        == ["£1,500.00 was paid on 2 March 2027. £100.00 of it was refunded on 2 March 2027."]
  })
}
