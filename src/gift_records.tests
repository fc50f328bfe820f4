import test_tabs { css }
import server/scenarios { TestClient, kill, start, wait }
import ./gifts
import ./main { play }
import ./proposals
import ./sample { Slates, slates_proposed }
import ./scenes {
  approved, correct_to, gift_of, give, pay, refund, sources_of, treasurer, trustees,
}
import ./purchases

with scenarios

pub fn remove_as(person: TestClient, id: Text) {
  gift = person.send(Server.gifts.one(id)).gift
  person.send(Server.gift_records.remove(Seen.of(ShownGift { id, gift })))
}

test "a new gift takes over an unpaid purchase from general funds, but not a paid one" {
  play(() => {
    (tess, (ann, bo, _)) = (treasurer(), trustees())
    _ = give(tess, "Collections", 500, [])
    (slates, lead) =
      (approved(ann, bo, "Slates", 100, "Roof"), approved(ann, bo, "Lead", 70, "Roof"))
    pay(tess, slates, 100)
    _ = give(tess, "Roof appeal", 1000, ["Roof"])
    expect sources_of(ann, slates) == "£100.00 from Collections"
    expect sources_of(ann, lead) == "£70.00 from Roof appeal"
  })
}

test "a correction moves unpaid purchases, and is refused if they'd be left short" with test_tabs {
  play(() => {
    (tess, (ann, bo, _)) = (treasurer(), trustees())
    (appeal, _) = (give(tess, "Roof appeal", 1000, ["Roof"]), give(tess, "Collections", 50, []))
    slates = approved(ann, bo, "Slates", 120, "Roof")
    expect not ann.open_tab("/gifts/{appeal}").is_visible("Correct")

    tab = tess.open_tab("/gifts/{appeal}")
    tab.click("Correct")
    tab.type("Amount", "60")
    tab.click("Save")
    expect tab.has_text(css("form"), "£10.00 short of what's approved for “Slates”")
    expect sources_of(ann, slates) == "£120.00 from Roof appeal"

    tab.type("Amount", "100")
    tab.click("Save")
    expect sources_of(ann, slates) == "£100.00 from Roof appeal and £20.00 from Collections"
    expect tab.is_visible("Tess corrected the gift “Roof appeal”: it's £100.00, not £1,000.00.")
  })
}

test "a correction's minute gives each thing that changed" {
  play(() => {
    Slates { tess, appeal, .. } = slates_proposed()
    correct_to(tess, appeal, Gift { ..gift_of("Roof fund", 1000, ["Roof"]), note: "For slates." })
    expect tess.send(Server.gifts.one(appeal)).history.last() is some(minute)
      and minute.author == "Tess"
      and minute.text
        == "corrected the gift “Roof appeal”: it's now called “Roof fund”; its notes have changed."
  })
}

test "a gift can't be corrected or removed from under a paid bill" {
  play(() => {
    (tess, (ann, bo, _)) = (treasurer(), trustees())
    (appeal, _) = (give(tess, "Appeal", 1000, ["Roof"]), give(tess, "Collections", 5000, []))
    pay(tess, approved(ann, bo, "Slates", 120, "Roof"), 120)
    expect correct_to(tess, appeal, gift_of("Appeal", 119.99, ["Roof"])) fails e
      and e.message == "£120.00 of this gift has already been spent."
    expect correct_to(tess, appeal, gift_of("Appeal", 1000, ["Music"])) fails e
      and e.message.contains("has to allow Roof")
    expect remove_as(tess, appeal) fails e and e.message.contains("has to stay")
    correct_to(tess, appeal, gift_of("Appeal", 120, ["Roof", "Music"]))
  })
}

test "a gift can't be dated after a bill that it has paid" {
  play(() => {
    (tess, (ann, bo, _)) = (treasurer(), trustees())
    appeal = give(tess, "Appeal", 1000, ["Roof"])
    pay(tess, approved(ann, bo, "Slates", 120, "Roof"), 120)
    wait(24h)
    expect correct_to(tess, appeal, gift_of("Appeal", 1000, ["Roof"], on: "2027-03-02")) fails e
      and e.message == "This gift paid for “Slates” on 2027-03-01, so it had arrived by then."
    correct_to(tess, appeal, gift_of("Appeal", 1000, ["Roof"], on: "2027-03-01"))
  })
}

test "only the treasurer removes a gift, and its unpaid purchases go elsewhere" with test_tabs {
  play(() => {
    (tess, (ann, bo, _)) = (treasurer(), trustees())
    (slip, other) = (give(tess, "Slip", 100, ["Roof"]), give(tess, "Collections", 100, []))
    slates = approved(ann, bo, "Slates", 80, "Roof")
    expect remove_as(ann, slip) fails e and e.kind is :forbidden
    expect correct_to(ann, slip, gift_of("Slip", 900, [])) fails e and e.kind is :forbidden

    tab = tess.open_tab("/gifts/{slip}")
    tab.click("Remove")
    tab.click("Remove it")
    expect tab.address() == "/gifts"
    expect sources_of(ann, slates) == "£80.00 from Collections"
    expect remove_as(tess, other) fails e and e.message.contains("£80.00 short")
  })
}

// ## A gift that has had its money back

fn roof_only() -> Gift { gift_of("Roof appeal", 1000, ["Roof"], on: "2027-01-01") }

test "a bill holds its gift to its purpose until the last penny has come back" {
  play(() => {
    (tess, (ann, bo, _)) = (treasurer(), trustees())
    appeal = give(tess, "Roof appeal", 1000, [], on: "2027-01-01")
    _ = give(tess, "Collections", 500, [])
    toys = approved(ann, bo, "Toys", 200, "Children")
    pay(tess, toys, 200)
    refund(tess, toys, 0, 199, on: "2027-03-01")
    expect correct_to(tess, appeal, roof_only()) fails e
      and e.message == "This gift has paid for “Toys”, so it has to allow Children."

    wait(24h)
    refund(tess, toys, 0, 1, on: "2027-03-02")
    correct_to(tess, appeal, roof_only())
    if each(false, true) {
      kill()
      start([])
    }

    expect tess.send(Server.gifts.one(appeal)).gift == roof_only()
    expect sources_of(ann, toys) == "£200.00 from Roof appeal"
    expect remove_as(tess, appeal) fails e and e.message.contains("has to stay")
    expect ann.send(Server.proposals.preview("Children", 600)) is :short(why)
      and why.short_by == 100
    expect ann.send(Server.proposals.preview("Children", 300)) is :covered(cover)
      and sources.describe(cover.sources) == "£300.00 from Collections"

    // It had paid out £1 at the end of 1 March.
    expect correct_to(tess, appeal, Gift { ..roof_only(), amount: 0.99 }) fails e
      and e.field == "amount"
  })
}

test "a refund lets go of just the gifts that it repays, and what's left to pay stays covered" {
  play(() => {
    (tess, (ann, bo, _)) = (treasurer(), trustees())
    appeal = give(tess, "Roof appeal", 1000, [], on: "2027-01-01")
    school = give(tess, "Sunday school", 100, ["Children", "Music"])
    toys = approved(ann, bo, "Toys", 300, "Children")
    pay(tess, toys, 300, more: true)
    expect sources.describe(ann.send(Server.purchases.one(toys)).bills[0].sources)
      == "£100.00 from Sunday school and £200.00 from Roof appeal"
    refund(tess, toys, 0, 200, on: "2027-03-01")
    expect correct_to(tess, appeal, roof_only()) fails e
      and e.message.contains("£200.00 short of what's approved for “Toys”")

    _ = give(tess, "Collections", 500, [])
    correct_to(tess, appeal, roof_only())
    expect sources_of(ann, toys) == "£200.00 from Collections"
    expect correct_to(tess, school, gift_of("Sunday school", 100, ["Music"])) fails e
      and e.message.contains("has to allow Children")

    // The rest of the bill can still come back, and none of it goes to the appeal.
    refund(tess, toys, 0, 100, on: "2027-03-01")
    expect sources_of(ann, toys) == "£100.00 from Sunday school and £200.00 from Collections"
  })
}
