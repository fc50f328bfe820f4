import calls { Edit }
import test_tabs { BrowserTab, css }
import server/scenarios { wait }
import ../share/money { Pounds }
import ../share/proposal { Payment, Stage }
import ./account { signed_in }
import ./bills
import ./gifts
import ./main { play }
import ./people { id_of, joined }
import ./proposals
import ./purchases
import ./sample { Roof, roof_approved, roof_begun }
import ./scenes {
  approved, ask_more, bill, close, closing, day, give, motion, open_bill, outlook_of, pay, refund,
  sources_of, stage_of, vote, withdraw_as, withdrawal,
}
import ./sources
import ./votes

with scenarios

test "an approved increase adds to what's left to pay, from that day" {
  play(() => {
    roof = roof_begun()
    wait(24h * 8)
    expect ask_more(roof.tess, roof.id, 600) fails e and e.kind is :forbidden
    more = ask_more(roof.ann, roof.id, 600)
    expect vote(roof.cy, more) fails e and e.message.contains("named as benefiting")
    expect ask_more(roof.bo, roof.id, 5) fails e and e.message.contains("already has an increase")
    expect pay(roof.tess, roof.id, 4100, on: "2027-03-10") fails e and e.field == "amount"

    for trustee in [roof.ann, roof.bo] { vote(trustee, more) }
    expect roof.figures() == "Part paid: 5600.00 1500.00 0.00 4100.00"
    expect motion(roof.ann, roof.id).value.proposal.cost == 5000
    expect roof.ann.send(Server.purchases.list())
        .map(it => "{it.title}, {it.stage.label}, {it.amount}")
      == ["Increase to Re-roof, Increase approved, 600.00", "Re-roof, Part paid, 5600.00"]
    expect ask_more(roof.ann, more, 5) fails e and e.kind is :forbidden
    expect pay(roof.tess, more, 5, on: "2027-03-10") fails e and e.kind is :forbidden
    expect withdraw_as(roof.tess, more) fails e and e.kind is :forbidden

    expect pay(roof.tess, roof.id, 4100, on: "2027-03-09") fails e
      and e.message.contains("£3,500.00 at most")
    pay(roof.tess, roof.id, 4100, on: "2027-03-10")
    expect sources_of(roof.ann, roof.id) == "£2,500.00 from Roof appeal and £1,600.00 from Legacy"
  })
}

test "an increase that's short stays open, and closing its purchase withdraws it" {
  play(() => {
    roof = roof_begun()
    more = ask_more(roof.ann, roof.id, 2000.01)
    for trustee in [roof.ann, roof.bo] { vote(trustee, more) }
    expect stage_of(roof.ann, more) is :open
    expect roof.ann.send(Server.purchases.list())[0].short_by == 0.01

    close(roof.tess, roof.id)
    expect roof.figures() == "Paid: 5000.00 1500.00 0.00 0.00"
    expect stage_of(roof.ann, more) is :withdrawn
    expect roof.ann.send(Server.purchases.one(roof.id)).history.last()?.text
      == "“Increase to Re-roof” was withdrawn, now that “Re-roof” is closed."
    expect ask_more(roof.ann, roof.id, 5) fails e and e.message == "This has already been paid."
    expect roof.free() == ["Roof appeal 2500.00", "Legacy 3000.00"]
  })
}

test "an increase that has the votes is confirmed once the money is there" {
  play(() => {
    roof = roof_approved()
    more = ask_more(roof.cy, roof.id, 2000.01)
    for trustee in [roof.ann, roof.bo] { vote(trustee, more) }
    _ = give(roof.tess, "A penny", 0.01, [])
    roof.bo.send(Server.votes.confirm(motion(roof.bo, more)))
    expect roof.figures() == "Approved: 7000.01 0.00 0.00 7000.01"
  })
}

test "a last bill or a withdrawal takes an open increase with it, and a deposit doesn't" {
  play(() => {
    roof = roof_approved()
    more = ask_more(roof.ann, roof.id, 2000)
    payment = Payment { amount: 5000, paid_on: day("2027-03-02") }
    expect outlook_of(roof.tess, roof.id, payment)?.squeezed == []
    ending = each(Stage.paid, Stage.part_paid, Stage.withdrawn)
    if ending is :withdrawn {
      withdraw_as(roof.tess, roof.id)
    } else {
      pay(roof.tess, roof.id, 10, on: "2027-03-02", more: ending is :part_paid)
    }

    expect stage_of(roof.ann, more)
      == if ending is :part_paid { Stage.open } else { Stage.withdrawn }
  })
}

test "whoever was named on an earlier increase is named on the next, however that one ended" {
  play(() => {
    (roof, di, _) = (roof_begun(), joined("Di", [:trustee]), joined("Ed", [:trustee]))
    first = ask_more(roof.ann, roof.id, 100, [id_of("Ed"), id_of("Cy")])
    di.send(Server.votes.declare_interest(first))
    match each(Stage.granted, Stage.declined, Stage.withdrawn) {
      :granted => for trustee in [roof.ann, roof.bo] { vote(trustee, first) }
      :declined => vote(roof.ann, first, :against)
      else => withdraw_as(roof.tess, first)
    }

    seats = roof.ann.send(Server.purchases.one(ask_more(roof.bo, roof.id, 100))).ballot.seats
    expect seats.filter(it => it.position is :benefits).map(it => it.name) == ["Cy", "Di", "Ed"]
  })
}

test "nobody sheds being named, by being invited afresh, while there could be an increase" {
  play(() => {
    (roof, admin) = (roof_begun(), signed_in("admin"))
    admin.send(Server.people.invite("Di", "di@example.com"))
    withdraw_as(roof.tess, ask_more(roof.ann, roof.id, 100, [id_of("Di")]))
    expect admin.send(Server.people.withdraw(id_of("Di"))) fails e
      and e.message.contains("could still be increased")
    close(roof.tess, roof.id)
    admin.send(Server.people.withdraw(id_of("Di")))
  })
}

test "amending an increase clears its votes, and can't change its purpose or its name" {
  play(() => {
    roof = roof_begun()
    more = ask_more(roof.ann, roof.id, 600)
    vote(roof.bo, more)
    was = motion(roof.ann, more).value.proposal
    for wrong in [
      Proposal { ..was, purpose: "Music" },
      Proposal { ..was, title: "Organ" },
      Proposal { ..was, reason: " " },
    ] {
      expect roof.ann.send(Server.proposals.amend(more, Edit.of(was, wrong))) fails e
        and e.kind is :invalid
    }

    _ = roof.ann.send(Server.proposals.amend(more, Edit.of(was, Proposal { ..was, cost: 700 })))
    vote(roof.ann, more)
    expect stage_of(roof.ann, more) is :open
    vote(roof.bo, more)
    expect roof.figures() == "Part paid: 5700.00 1500.00 0.00 4200.00"
  })
}

// ## The forecast, and the page

test "an increase is served with its purchase, and its forecast says whom that moves" {
  play(() => {
    roof = roof_approved()
    _ = give(roof.tess, "Slate fund", 1300, ["Roof"])
    gutters = approved(roof.ann, roof.bo, "Gutters", 300, "Roof")
    more = ask_more(roof.ann, roof.id, 200)
    some(:covered(cover)) =
      roof.ann.send(Server.purchases.one(more)).forecast else panic("it's short")
    expect sources.describe(cover.sources) == "£200.00 from Slate fund"
    expect cover.moves.map(it => "{it.title}: {sources.describe(it.to)}")
      == ["Gutters: £200.00 from Legacy"]

    for trustee in [roof.ann, roof.bo] { vote(trustee, more) }
    expect sources_of(roof.ann, gutters) == "£100.00 from Slate fund and £200.00 from Legacy"
  })
}

test "a trustee proposes and amends an increase, and its purchase's page shows both votes"
    with test_tabs {
  play(() => {
    (roof, _) = (roof_begun(), joined("Di", [:trustee]))
    expect not roof.tess.open_tab("/purchases/{roof.id}").is_visible("Propose an increase")
    tab = roof.ann.open_tab("/purchases/{roof.id}")
    tab.click("Propose an increase")
    expect tab.is_visible("Already named as benefiting: Cy.")
    tab.type("How much more?", "2000.01")
    expect tab.is_visible("This is £0.01 short, however the gifts are arranged.")
    tab.type("Why is it needed?", "The rafters are rotten.")
    tab.click("Di")
    tab.click("Put it to the trustees")
    expect tab.texts(css("h1, .cost")) == ["Increase to Re-roof", "£2,000.01 for Roof"]
    expect tab.texts(css(".seats li:has(.warning) .name")) == ["Cy", "Di"]

    tab.click("Amend")
    expect not tab.is_visible("Purpose")
    tab.type("How much more?", "600")
    expect tab.texts(css(".lines a, .lines .number")) == ["Legacy", "£600.00"]
    tab.click("Save")
    tab.click("Vote in favour")
    tab.click("See the purchase, Re-roof")
    expect not tab.is_visible("Propose an increase")

    paying = open_bill(roof.tess, roof.id)
    expect paying.is_visible("The increase that's being voted on will be withdrawn.")

    second = roof.bo.open_tab("/")
    second.click("Increase to Re-roof")
    second.click("Vote in favour")
    second.click("See the purchase, Re-roof")
    expect second.texts(css(".stats dd")) == ["£5,600.00", "£1,500.00", "£0.00", "£4,100.00"]
    expect second.texts(css(".vote h2, .increase h2, .standing")) == [
      "The vote on £5,000.00",
      "2 in favour, 0 against.",
      "The vote on £600.00 more",
      "Increase approved 2 in favour, 0 against.",
    ]
    expect second.texts(css(".minutes p")).reversed()[..3] == [
      "“Re-roof” now has £4,100.00 left to pay, set aside as £2,500.00 from Roof appeal and £1,600.00 from Legacy.",
      "“Increase to Re-roof” was approved, with 2 in favour and 0 against. That makes £5,600.00 in all.",
      "Bo voted in favour of “Increase to Re-roof”.",
    ]
  })
}

// ## Ending a purchase as its increase is approved

table Ending | opened_by: Str       | saved_by: Str        | stage: Stage {
  closing    | "Close the purchase" | "Close it"           | :paid
  last_bill  | "Mark as paid"       | "Record the payment" | :paid
  withdrawal | "Withdraw"           | "Withdraw it"        | :withdrawn
}

// An increase of £1,000 lacks only Bo's vote. Returns its id too.
fn about_to_grow(ending: Ending) -> (Roof, Text) {
  roof = if ending is :withdrawal { roof_approved() } else { roof_begun() }
  more = ask_more(roof.ann, roof.id, 1000)
  vote(roof.ann, more)
  (roof, more)
}

// Returns the field that it typed in.
fn fill_in(tab: BrowserTab, ending: Ending) -> Text {
  tab.click(ending.opened_by)
  field = if ending is :last_bill { "Cheque number or reference" } else { "Reason" }
  tab.type(field, "Finished")
  field
}

fn says(tab: BrowserTab, text: Str) -> Bool { tab.has_text(css("dialog"), text) }

test "a closing, a last bill or a withdrawal takes a second press if an increase is approved first"
    with test_tabs {
  set_time_limit(2m)
  play(() => {
    ending = each(Ending.all)
    (roof, more) = about_to_grow(ending)
    (was, tab) = (stage_of(roof.tess, roof.id), roof.tess.open_tab("/purchases/{roof.id}"))
    field = fill_in(tab, ending)
    expect says(tab, "The increase that's being voted on will be withdrawn.")
    if ending is :closing { expect says(tab, "That frees the £3,500.00 that's left.") }

    // The press crosses the vote, or comes once the news has.
    is_crossing = each(true, false)
    if is_crossing {
      tab.set_network(:late_request(1s))
      tab.click(ending.saved_by)
    }

    vote(roof.bo, more)
    history = roof.tess.send(Server.purchases.one(roof.id)).history
    wait(5s)
    if not is_crossing { tab.click(ending.saved_by) }
    expect stage_of(roof.tess, roof.id) == was
    expect roof.tess.send(Server.purchases.one(roof.id)).history == history
    expect says(tab, "An increase of £1,000.00 has just been approved")
    expect not says(tab, "will be withdrawn") and tab.value(field) == "Finished"
    expect says(tab, match ending {
      :closing => "That frees the £4,500.00 that's left."
      :last_bill => "That frees the other £1,000.00."
      :withdrawal => "The £6,000.00 that's set aside for it is freed."
    })

    tab.click(ending.saved_by)
    expect stage_of(roof.tess, roof.id) == ending.stage
    if ending is :last_bill { expect roof.figures() == "Paid: 6000.00 5000.00 0.00 0.00" }
  })
}

test "an increase that was approved before the dialog opened stops nothing" with test_tabs {
  play(() => {
    ending = each(Ending.all)
    (roof, more) = about_to_grow(ending)
    tab = roof.tess.open_tab("/purchases/{roof.id}")
    vote(roof.bo, more)
    wait(5s)
    _ = fill_in(tab, ending)
    expect not says(tab, "has just been approved")
    tab.click(ending.saved_by)
    expect stage_of(roof.tess, roof.id) == ending.stage
  })
}

test "an increase that came while a withdrawal's dialog was open stops a press even after Cancel"
    with test_tabs {
  play(() => {
    (roof, more) = about_to_grow(:withdrawal)
    tab = roof.tess.open_tab("/purchases/{roof.id}")
    tab.click("Withdraw")
    vote(roof.bo, more)
    wait(5s)
    tab.click("Cancel")
    _ = fill_in(tab, :withdrawal)
    for stage in [Stage.approved, Stage.withdrawn] {
      tab.click("Withdraw it")
      expect stage_of(roof.tess, roof.id) == stage
    }
  })
}

test "after an increase, More is to come can be ticked and unticked without a second press"
    with test_tabs {
  play(() => {
    (roof, more) = about_to_grow(:last_bill)
    vote(roof.bo, more)
    (tab, ticks) = (open_bill(roof.tess, roof.id), each(1, 2))
    for _ in 0..ticks { tab.click("More is to come") }
    tab.click("Record the payment")
    expect roof.figures()
      == "{if ticks == 1 { "Part paid" } else { "Paid" }}: 6000.00 6000.00 0.00 0.00"
  })
}

test "a bill with more to come frees nothing, so an increase doesn't stop it" with test_tabs {
  play(() => {
    (roof, more) = about_to_grow(:last_bill)
    (tab, is_crossing) = (open_bill(roof.tess, roof.id, "500", more: true), each(true, false))
    if is_crossing {
      tab.set_network(:late_request(1s))
      tab.click("Record the payment")
    }

    vote(roof.bo, more)
    wait(5s)
    if not is_crossing { tab.click("Record the payment") }
    expect roof.figures() == "Part paid: 6000.00 2000.00 0.00 4000.00"
  })
}

type Meanwhile = ask_more | grant | decline | deposit | refund | buy_gutters

fn let_happen(roof: Roof, act: Meanwhile) {
  page = roof.tess.send(Server.purchases.one(roof.id))
  open = page.increases.first_where(it => it.stage is :open)?.id
  match (act, open) {
    (:ask_more, none) => _ = ask_more(roof.ann, roof.id, 100)
    (:grant, some(id)) => for trustee in [roof.ann, roof.bo] { vote(trustee, id) }
    (:decline, some(id)) => vote(roof.bo, id, :against)
    (:deposit, _) => pay(roof.tess, roof.id, 100, on: "2027-03-02", more: true)
    (:refund, _) if not page.bills.is_empty() => refund(roof.tess, roof.id, 0, 10, on: "2027-03-02")
    (:buy_gutters, _) => _ = approved(roof.ann, roof.bo, "Gutters", 10, "Roof")
    else => {}
  }
}

fn free_in_all(roof: Roof) -> Pounds { roof.tess.send(Server.gifts.list()).sum(it => it.free) }

test "whatever happens between looking and pressing, an ending frees what it said or is refused" (
  ending: Ending,
  earlier: [Bool; 2],
  meanwhile: [Meanwhile; 3],
) {
  set_time_limit(2m)
  play(() => {
    roof = if ending is :withdrawal { roof_approved() } else { roof_begun() }
    (tess, id, payment) = (roof.tess, roof.id, Payment { amount: 50, paid_on: day("2027-03-02") })
    for is_granted in earlier {
      let_happen(roof, :ask_more)
      if is_granted { let_happen(roof, :grant) }
    }

    (page, figures) = (tess.send(Server.purchases.one(id)), roof.figures())
    (closed, paid, withdrawn) = (closing(tess, id), bill(tess, id, payment), withdrawal(tess, id))
    for act in meanwhile { let_happen(roof, act) }

    (free, is_unchanged) = (free_in_all(roof), roof.figures() == figures)
    reply = match ending {
      :closing => tess.post_call(Server.bills.close(closed, "Done."))
      :last_bill => tess.post_call(Server.bills.pay(paid, payment, false))
      :withdrawal => tess.post_call(Server.proposals.withdraw(withdrawn, "No."))
    }

    said = page.sources.sum(it => it.amount) - if ending is :last_bill { payment.amount } else { 0 }
    expect free_in_all(roof) - free == if reply.status() == 200 { said } else { 0 }
    expect (reply.status() == 200) == is_unchanged
  })
}
