import test_tabs { css }
import server/scenarios { becomes_true }
import ./account { signed_in }
import ./main { play }
import ./sample { busy_chapel }
import ./scenes { give, treasurer, trustees }

with scenarios, test_tabs

test "the overview adds up the gifts, and lists what's to be decided and paid" {
  play(() => {
    tab = busy_chapel().ann.open_tab("/")
    expect tab.texts(css(".stats dd")) == ["£7,150.25", "£3,330.50", "£2,300.00", "£1,519.75"]
    expect tab.texts(css(".votes a, .votes small, .votes .badge, .votes .number")) == [
      "Furnish the Sunday school room",
      "Children · 1 in favour, of 2 needed",
      "Needs your vote",
      "Affordable",
      "£950.00",
      "Digital piano",
      "Music · 0 in favour, of 2 needed",
      "Needs your vote",
      "£429.75 short",
      "£1,800.00",
    ]
    expect tab.texts(css(".bills a, .bills .number"))
      == ["Overhaul the organ blower", "£1,400.00", "New gutters", "£900.00"]
    expect tab.texts(css(".available .number")) == ["£1,370.25", "£1,370.25", "£1,099.75"]
    expect (tab.attribute(css(".available li:last-child .free"), "style") else "").contains("72%")
    expect tab.texts(css(".minutes p")).first()
      == "Cy proposed “Digital piano”, £1,800.00 for Music."
  })
}

test "nobody is asked for a vote that they've cast or don't have" {
  play(() => {
    chapel = busy_chapel()
    expect chapel.ann.open_tab("/")
      .is_visible("Welcome, Ann. 2 proposals are waiting for your vote.")
    expect chapel.bo.open_tab("/").is_visible("Welcome, Bo. 1 proposal is waiting for your vote.")
    expect chapel.cy.open_tab("/").is_visible("Welcome, Cy. 1 proposal is waiting for your vote.")
    expect chapel.max.open_tab("/").is_visible("Welcome, Max.")
  })
}

test "a new chapel is shown what to do first" {
  play(() => {
    tab = signed_in("admin").open_tab("/")
    expect tab.count(css(".chores li")) == 4 and tab.count(css(".chores a")) == 2
    expect tab.texts(css(".stats dd")) == ["£0.00", "£0.00", "£0.00", "£0.00"]
    (tess, _) = (treasurer(), trustees())
    _ = give(tess, "Collections", 5, [])
    expect becomes_true(15s, () => not tab.is_visible("To get started"))
  })
}
