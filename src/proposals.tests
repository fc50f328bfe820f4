import test_tabs { css, role }
import server/scenarios
import ./main { play }
import ./people { joined }
import ./purchases
import ./purposes
import ./scenes { give, propose, treasurer }

with scenarios

test "a trustee sees which gifts could pay as they type, and proposes it" with test_tabs {
  play(() => {
    tess = treasurer()
    _ = [give(tess, "Collections", 200, []), give(tess, "Roof appeal", 500, ["Roof"])]
    _ = give(tess, "Recital", 900, ["Music"])
    (tab, _) = (joined("Ann", [:trustee]).open_tab("/purchases"), joined("Bo", [:trustee]))
    tab.click("Propose a purchase")
    tab.type("What would be bought?", "Slates")
    tab.type("Purpose", "Roof")
    tab.type("Cost", "750")
    expect tab.is_visible("This is £50.00 short, however the gifts are arranged.")
    expect tab.texts(css(".sum .number")) == ["£700.00"]

    tab.type("Cost", "620")
    expect tab.texts(css(".lines li > :not(.swatch)"))
      == ["Roof appeal", "£500.00", "Collections", "£120.00"]
    tab.type("Trustees who would benefit", "b")
    tab.click(role(:option, "Bo"))
    tab.click("Put it to the trustees")
    expect tab.is_visible("The gifts can pay for this.")
    expect tab.texts(css(".minutes p"))
      == ["Ann proposed “Slates”, £620.00 for Roof. It would benefit Bo."]
  })
}

test "the list says which proposals can't be afforded" with test_tabs {
  play(() => {
    (tess, ann) = (treasurer(), joined("Ann", [:trustee]))
    _ = give(tess, "Roof appeal", 500, ["Roof"])
    _ = [propose(ann, "Slates", 500, "Roof"), propose(ann, "Piano", 80, "Music")]
    tab = tess.open_tab("/purchases")
    expect tab.texts(css("tbody td")) == [
      "Piano", "Music", "1 Mar 2027", "Voting £80.00 short", "£80.00",
      "Slates", "Roof", "1 Mar 2027", "Voting", "£500.00",
    ]
    expect not tab.is_visible("Propose a purchase")
  })
}

test "a proposal needs a trustee, a listed purpose and real people" {
  play(() => {
    (tess, ann) = (treasurer(), joined("Ann", [:trustee]))
    expect propose(tess, "Slates", 5, "Roof") fails e
      and e.message == "Only a trustee can propose a purchase."
    expect propose(ann, "Ropes", 5, "Bells") fails e and e.message.contains("Bells isn't")
    expect propose(ann, "Slates", 5, "Roof", ["nobody"]) fails e
      and e.message.contains("Someone you named")
    expect ann.send(Server.purchases.list()).is_empty()

    _ = propose(ann, "Slates", 5, "Roof")
    expect tess.send(Server.purposes.remove("Roof")) fails e and e.message.contains("in use")
  })
}
