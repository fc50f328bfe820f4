import test_tabs { BrowserTab, css }
import server/scenarios { wait }
import ./main { play }
import ./people { joined }
import ./purchases
import ./purposes
import ./sample { Slates, slates_proposed }
import ./scenes {
  approved, give, motion, propose, sources_of, stage_of, treasurer, trustees, vote, withdraw_as,
  withdrawal,
}
import ./votes

with scenarios

test "a trustee sees which gifts could pay as they type, and proposes it" with test_tabs {
  play(() => {
    tess = treasurer()
    _ = [give(tess, "Collections", 200, []), give(tess, "Roof appeal", 500, ["Roof"])]
    _ = give(tess, "Recital", 900, ["Music"])
    (tab, _) = (joined("Ann", [:trustee]).open_tab("/purchases"), joined("Bo", [:trustee]))
    tab.click("Propose a purchase")
    tab.type("What would be bought?", "Slates")
    tab.type("Purpose", "Roof")
    tab.type("Cost", "750")
    expect tab.is_visible("This is £50.00 short, however the gifts are arranged.")
    expect tab.texts(css(".sum .number")) == ["£700.00"]

    tab.type("Cost", "620")
    expect tab.texts(css(".lines li > :not(.swatch)"))
      == ["Roof appeal", "£500.00", "Collections", "£120.00"]
    for (stripe, pence) in [(0, 50000), (1, 12000)] {
      expect (tab.attribute(css(".bar .stripe-{stripe}"), "style") else "").contains(
        "flex-grow: {pence}"
      )
    }

    tab.click("Bo")
    tab.click("Put it to the trustees")
    expect tab.is_visible("The gifts can pay for this.")
    expect tab.texts(css(".minutes p"))
      == ["Ann proposed “Slates”, £620.00 for Roof. It would benefit Bo."]
  })
}

fn fill_in_slates(tab: BrowserTab) {
  tab.type("What would be bought?", "Slates")
  tab.type("Purpose", "Roof")
  tab.type("Cost", "300")
}

test "a trustee who is entered as benefiting just before the form is sent has no vote"
    with test_tabs {
  play(() => {
    (_, (ann, bo, _)) = (treasurer(), trustees())
    tab = ann.open_tab("/purchases/new")
    fill_in_slates(tab)
    tab.click("Bo")
    tab.click("Put it to the trustees")
    expect vote(bo, ann.send(Server.purchases.list())[0].id) fails e
      and e.message.contains("named as benefiting")
  })
}

type Detour = straight_on | reload | look_at_a_gift

test "the ballot names just those whom the proposer entered, whatever they did before sending it"
    with test_tabs {
  set_time_limit(2m)
  play(() => {
    (tess, (ann, _, _)) = (treasurer(), trustees())
    _ = give(tess, "Roof appeal", 500, ["Roof"])
    tab = ann.open_tab("/purchases/new")
    fill_in_slates(tab)
    named: List<Text> = each([], ["Ann"], ["Cy"], ["Ann", "Bo", "Cy"])
    for name in named { tab.click(name) }
    match each(Detour.all) {
      :straight_on => {}
      :reload => tab.reload()
      :look_at_a_gift => {
        tab.click("Roof appeal")
        tab.back()
      }
    }

    tab.click("Put it to the trustees")
    expect tab.texts(css(".seats li:has(.warning) .name")) == named
    expect tab.texts(css("h1, .cost")) == ["Slates", "£300.00 for Roof"]
  })
}

test "the list says which proposals can't be afforded" with test_tabs {
  play(() => {
    (tess, ann) = (treasurer(), joined("Ann", [:trustee]))
    _ = give(tess, "Roof appeal", 500, ["Roof"])
    _ = [propose(ann, "Slates", 500, "Roof"), propose(ann, "Piano", 80, "Music")]
    tab = tess.open_tab("/purchases")
    expect tab.texts(css("tbody td")) == [
      "Piano", "Music", "1 Mar 2027", "Voting £80.00 short", "£80.00",
      "Slates", "Roof", "1 Mar 2027", "Voting", "£500.00",
    ]
    expect not tab.is_visible("Propose a purchase")
  })
}

test "a proposal needs a trustee, a listed purpose and real people" {
  play(() => {
    (tess, ann) = (treasurer(), joined("Ann", [:trustee]))
    expect propose(tess, "Slates", 5, "Roof") fails e
      and e.message == "Only a trustee can propose a purchase."
    expect propose(ann, "Ropes", 5, "Bells") fails e and e.message.contains("Bells isn't")
    expect propose(ann, "Slates", 5, "Roof", ["nobody"]) fails e
      and e.message.contains("Someone you named")
    expect ann.send(Server.purchases.list()).is_empty()

    _ = propose(ann, "Slates", 5, "Roof")
    expect tess.send(Server.purposes.remove("Roof")) fails e and e.message.contains("in use")
  })
}

test "amending clears the votes, and a vote on the old proposal is refused" with test_tabs {
  play(() => {
    (tess, (ann, bo, cy)) = (treasurer(), trustees())
    _ = give(tess, "Collections", 9000, [])
    id = propose(ann, "Slates", 80, "Roof")
    vote(bo, id)
    stale = motion(cy, id)
    expect bo.send(
      Server.proposals.amend(id, Edit.of(stale.value.proposal, stale.value.proposal))
    ) fails e and e.message == "Only the trustee who proposed this can amend it."

    tab = ann.open_tab("/purchases/{id}")
    tab.click("Amend")
    tab.type("Cost", "8000")
    tab.click("Save")
    expect tab.has_text(css(".standing"), "0 in favour")
    expect tab.texts(css(".minutes p")).last()
      == "Ann amended “Slates”, £80.00 for Roof, to “Slates”, £8,000.00 for Roof. The vote starts again."
    expect cy.send(Server.votes.cast(stale, :in_favour)) fails e
      and e.message.contains("changed since")
  })
}

test "amending only the reason clears the votes too, and is minuted as that" {
  play(() => {
    Slates { ann, bo, id, .. } = slates_proposed()
    vote(bo, id)
    was = motion(ann, id).value.proposal
    _ = ann.send(Server.proposals.amend(id, Edit.of(was, Proposal { ..was, reason: "It drips." })))
    page = ann.send(Server.purchases.one(id))
    expect page.ballot.tally.in_favour == 0
    expect page.history.last() is some(minute)
      and minute.author == "Ann"
      and minute.text
        == "amended the reasons for “Slates”, £300.00 for Roof. The vote starts again."
  })
}

test "withdrawing an approved purchase frees its money for another" with test_tabs {
  play(() => {
    (tess, (ann, bo, _)) = (treasurer(), trustees())
    _ = [give(tess, "Collections", 100, []), give(tess, "Roof appeal", 100, ["Roof"])]
    slates = propose(ann, "Slates", 100, "Roof")
    stale = withdrawal(tess, slates)
    for trustee in [ann, bo] { vote(trustee, slates) }
    lead = approved(ann, bo, "Lead", 70, "Roof")
    expect sources_of(ann, lead) == "£70.00 from Collections"
    expect withdraw_as(ann, slates) fails e and e.message.contains("Only a treasurer")
    expect tess.send(Server.proposals.withdraw(stale, "No.")) fails e
      and e.message.contains("changed since")

    tab = tess.open_tab("/purchases/{slates}")
    tab.click("Withdraw")
    tab.type("Reason", "The roofer retired.")
    tab.click("Withdraw it")
    expect tab.is_visible("Withdrawn") and tab.is_visible("No gift was used.")
    expect sources_of(ann, lead) == "£70.00 from Roof appeal"
  })
}

test "a withdrawal takes a second press if the proposal is approved, even before the dialog opens"
    with test_tabs {
  play(() => {
    Slates { tess, ann, bo, id, .. } = slates_proposed()
    (tab, is_opened_first) = (tess.open_tab("/purchases/{id}"), each(true, false))
    if is_opened_first { tab.click("Withdraw") }
    for trustee in [ann, bo] { vote(trustee, id) }
    wait(5s)
    if not is_opened_first { tab.click("Withdraw") }
    tab.type("Reason", "Too dear.")
    tab.click("Withdraw it")
    expect stage_of(tess, id) is :approved and tab.has_text(css("dialog"), "changed since")
    tab.click("Withdraw it")
    expect stage_of(tess, id) is :withdrawn
  })
}

test "a treasurer whose own vote approved a purchase withdraws it with one press" with test_tabs {
  play(() => {
    (Slates { ann, bo, id, .. }, tom) = (slates_proposed(), joined("Tom", [:trustee, :treasurer]))
    for trustee in [ann, bo] { vote(trustee, id) }
    tab = tom.open_tab("/purchases/{id}")
    tab.click("Vote in favour")
    expect stage_of(tom, id) is :approved
    tab.click("Withdraw")
    tab.type("Reason", "Too dear.")
    tab.click("Withdraw it")
    expect stage_of(tom, id) is :withdrawn
  })
}

test "a trustee withdraws their own open proposal, but not another's" {
  play(() => {
    (_, (ann, bo, _)) = (treasurer(), trustees())
    id = propose(ann, "Slates", 80, "Roof")
    expect withdraw_as(bo, id) fails e and e.kind is :forbidden
    withdraw_as(ann, id)
    expect stage_of(ann, id) is :withdrawn
    expect vote(bo, id) fails e and e.message == "This has been withdrawn."
  })
}

test "a trustee comments, and a member only reads that" with test_tabs {
  play(() => {
    (_, ann, max) = (treasurer(), joined("Ann", [:trustee]), joined("Max"))
    id = propose(ann, "Slates", 80, "Roof")
    tab = ann.open_tab("/purchases/{id}")
    tab.type("Your comment", "It drips on the organ.")
    tab.click("Add comment")
    reader = max.open_tab("/purchases/{id}")
    expect reader.texts(css(".minutes q")) == ["It drips on the organ."]
    for button in ["Add comment", "Withdraw", "Amend", "Vote against"] {
      expect not reader.is_visible(button)
    }

    expect max.send(Server.proposals.comment(id, "Hear, hear.")) fails e and e.kind is :forbidden
  })
}

test "a shortage is explained by a sum that adds up, however many gifts there are" with test_tabs {
  play(() => {
    (tess, (ann, bo, _)) = (treasurer(), trustees())
    for _ in 0..9 { _ = give(tess, "Collection", 10, []) }
    _ = approved(ann, bo, "Hymn books", 25, "Music")
    tab = ann.open_tab("/purchases/{propose(ann, "Slates", 80, "Roof")}")
    expect tab.is_visible("This is £15.00 short, however the gifts are arranged.")
    expect tab.texts(css(".money .number"))[5..] == ["£10.00", "£30.00", "−£25.00", "£65.00"]
    expect tab.has_text(css(".money"), "3 more gifts")
  })
}
