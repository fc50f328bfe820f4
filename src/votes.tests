import tasks
import test_tabs { css }
import server/scenarios { becomes_true, kill, start, wait }
import ./account { signed_in }
import ./main { play }
import ./people { id_of, joined }
import ./purchases
import ./sample { Slates, slates_proposed }
import ./scenes {
  approved, give, motion, pay, propose, sources_of, stage_of, treasurer, trustees, vote,
  withdraw_as,
}

with scenarios

test "a purchase is approved by a majority, whom a beneficiary isn't among" with test_tabs {
  play(() => {
    (tess, (ann, bo, cy), di) = (treasurer(), trustees(), joined("Di", [:trustee]))
    _ = give(tess, "Roof appeal", 500, ["Roof"])
    id = propose(ann, "Slates", 300, "Roof", [id_of("Di")])
    vote(cy, id, :against)
    expect vote(di, id) fails e
      and e.message == "You're named as benefiting from this, so you can't vote on it."
    expect vote(tess, id) fails e and e.message == "Only a trustee can vote."
    expect not di.open_tab("/purchases/{id}").is_visible("Vote in favour")

    tab = ann.open_tab("/purchases/{id}")
    tab.click("Vote in favour")
    tab.click("Vote in favour")
    expect tab.texts(css(".standing"))
      == ["1 in favour, 1 against. It needs 2 of the 3 who may vote."]
    expect tab.texts(css(".seats .name")) == ["Ann", "Bo", "Cy", "Di"]
    expect tab.texts(css(".seats .badge"))
      == ["In favour", "Yet to vote", "Against", "Benefits, so can't vote"]

    vote(bo, id)
    expect becomes_true(15s, () => tab.is_visible("Approved"))
    expect tab.texts(css(".lines a, .lines .number")) == ["Roof appeal", "£300.00"]
    expect vote(cy, id) fails e and e.message == "This has already been approved."
  })
}

test "a vote can be changed, and half against declines a purchase" {
  play(() => {
    (_, (ann, bo, _), _) = (treasurer(), trustees(), joined("Di", [:trustee]))
    id = propose(ann, "Slates", 300, "Roof")
    vote(ann, id)
    vote(bo, id, :against)
    expect stage_of(ann, id) is :open
    vote(ann, id, :against)
    expect stage_of(ann, id) is :declined
  })
}

test "nobody approves a purchase alone, even by naming all the others" {
  play(() => {
    (tess, (ann, _, _)) = (treasurer(), trustees())
    _ = give(tess, "Collections", 500, [])
    id = propose(ann, "Slates", 300, "Roof", [id_of("Bo"), id_of("Cy")])
    vote(ann, id)
    expect ann.send(Server.votes.confirm(motion(ann, id))) fails e
      and e.message.contains("isn't decided")
    expect stage_of(ann, id) is :open
  })
}

test "approving one purchase moves another, as was forecast, and that survives a restart"
    with test_tabs {
  play(() => {
    (tess, (ann, bo, _)) = (treasurer(), trustees())
    _ = give(tess, "Legacy", 100, ["Music", "Children"], on: "2020-01-01")
    _ = give(tess, "Concert", 50, ["Music", "Roof"])
    hymns = approved(ann, bo, "Hymn books", 80, "Music")
    toys = propose(ann, "Toys", 60, "Children")
    expect ann.open_tab("/purchases/{toys}").texts(css(".moves li"))
      == ["Hymn books would take £40.00 from Concert, in place of £40.00 from Legacy."]
    expect sources_of(ann, hymns) == "£80.00 from Legacy"

    for trustee in [ann, bo] { vote(trustee, toys) }
    kill()
    start([])
    expect sources_of(tess, toys) == "£60.00 from Legacy"
    expect sources_of(tess, hymns) == "£40.00 from Legacy and £40.00 from Concert"
    expect tess.send(Server.purchases.one(hymns)).history.last()?.text
      == "“Hymn books” now takes £40.00 from Concert, in place of £40.00 from Legacy, to make room for “Toys”."
  })
}

test "a purchase with the votes waits for the money, and then for a trustee" with test_tabs {
  play(() => {
    (tess, (ann, bo, cy)) = (treasurer(), trustees())
    id = propose(ann, "Slates", 300, "Roof")
    for trustee in [ann, bo] { vote(trustee, id) }
    tab = cy.open_tab("/purchases/{id}")
    expect tab.has_text(css(".standing"), "waiting for the money")
      and not tab.is_visible("Confirm the result")
    expect cy.send(Server.votes.confirm(motion(cy, id))) fails e
      and e.message.contains("£300.00 short")

    _ = give(tess, "Roof appeal", 300, ["Roof"])
    expect becomes_true(15s, () => tab.is_visible("Confirm the result"))
    tab.click("Confirm the result")
    expect sources_of(cy, id) == "£300.00 from Roof appeal"
  })
}

test "a former trustee's vote stops counting, but not in a vote that has closed" {
  play(() => {
    (tess, (ann, bo, cy)) = (treasurer(), trustees())
    _ = give(tess, "Collections", 500, [])
    (slates, piano) = (approved(ann, bo, "Slates", 10, "Roof"), propose(ann, "Piano", 10, "Music"))
    vote(ann, piano)
    signed_in("admin").send(Server.people.set_office(id_of("Ann"), :trustee, false))
    vote(bo, piano)
    expect stage_of(cy, piano) is :open
    expect cy.send(Server.purchases.one(slates)).ballot.tally.in_favour == 2
  })
}

test "a declined purchase takes no more votes, and no bill" {
  play(() => {
    Slates { tess, ann, bo, cy, id, .. } = slates_proposed()
    for trustee in [ann, bo] { vote(trustee, id, :against) }
    expect vote(cy, id) fails e and e.message == "This has been declined."
    expect pay(tess, id, 300) fails e and e.message == "This has been declined."
  })
}

test "a withdrawn proposal's ballot stays as it was when the trustees change" with test_tabs {
  play(() => {
    (tess, (ann, bo, _)) = (treasurer(), trustees())
    id = propose(ann, "Slates", 80, "Roof")
    vote(bo, id, :against)
    withdraw_as(ann, id)
    signed_in("admin").send(Server.people.set_office(id_of("Bo"), :trustee, false))
    _ = joined("Di", [:trustee])
    expect tess.open_tab("/purchases/{id}").texts(css(".standing, .seats li"))
      == ["0 in favour, 1 against.", "Ann Didn't vote", "Bo Against", "Cy Didn't vote"]
  })
}

test "when two deciding votes race for the same money, one purchase gets it" {
  play(() => {
    simulate(only: [], () => {
      (tess, (ann, bo, cy)) = (treasurer(), trustees())
      _ = give(tess, "Collections", 100, [])
      ids = [propose(ann, "Slates", 70, "Roof"), propose(ann, "Piano", 70, "Music")]
      for id in ids { vote(ann, id) }
      (racers, seen) = ([bo, cy], ids.map(id => motion(ann, id)))
      replies = tasks.map_index(2, i => racers[i].post_call(Server.votes.cast(seen[i], :in_favour)))
      expect replies.all(it => it.status() < 300)
      rows = ann.send(Server.purchases.list())
      expect rows.count(it => it.stage is :approved) == 1
        and rows.count(it => it.short_by == 40) == 1
    })
  })
}

test "a trustee who declares an interest, or is named by the treasurer, loses their vote"
    with test_tabs {
  play(() => {
    (tess, (ann, bo, cy)) = (treasurer(), trustees())
    _ = give(tess, "Collections", 500, [])
    id = propose(ann, "Slates", 300, "Roof")
    tab = bo.open_tab("/purchases/{id}")
    tab.click("Vote in favour")
    tab.click("I would benefit from this")
    tab.click("Declare my interest")
    expect tab.texts(css(".standing"))
      == ["0 in favour, 0 against. It needs 2 of the 2 who may vote."]
    expect not tab.is_visible("Vote in favour")

    vote(ann, id)
    expect cy.send(Server.votes.name_beneficiary(id, id_of("Ann"))) fails e and e.kind is :forbidden
    office = tess.open_tab("/purchases/{id}")
    office.click("Name a trustee who benefits")
    office.type("Trustee", "Ann")
    office.click("Name them")
    expect office.texts(css(".standing"))
      == ["0 in favour, 0 against. It can't pass until at least two trustees may vote on it."]
  })
}

test "a vote that's overtaken by its trustee being named is refused" with test_tabs {
  play(() => {
    (tess, (ann, bo, _)) = (treasurer(), trustees())
    _ = give(tess, "Collections", 500, [])
    id = propose(ann, "Slates", 300, "Roof")
    vote(ann, id)
    tab = bo.open_tab("/purchases/{id}")
    tab.set_network(:late_request(5s))
    tab.click("Vote in favour")
    tess.send(Server.votes.name_beneficiary(id, id_of("Bo")))
    tab.set_network(:ok)
    wait(20s)
    expect tab.has_text(css("body"), "You're named as benefiting")
    expect stage_of(ann, id) is :open
  })
}
