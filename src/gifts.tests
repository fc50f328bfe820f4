import test_tabs { css, wait }
import server/scenarios
import ./main { play }
import ./people { joined }
import ./purposes
import ./sample { busy_chapel, roof_begun }
import ./scenes { gift_of, give, treasurer }

with scenarios

test "the treasurer records a gift, and a member sees it" with test_tabs {
  play(() => {
    tab = treasurer().open_tab("/gifts")
    tab.click("Record a gift")
    tab.type("Name of the gift", "Harvest supper")
    tab.type("Amount", "1250.50")
    expect tab.value("Received on") == "2027-03-01"
    tab.click("Only certain purposes")
    tab.click("Record gift")
    expect tab.is_visible("Choose at least one purpose.")
    tab.click("Roof")
    tab.click("Music")
    tab.click("Record gift")
    expect tab.texts(css(".minutes p"))
      == ["Tess recorded the gift “Harvest supper”, £1,250.50 for Music or Roof."]

    reader = joined("Max").open_tab("/gifts")
    expect reader.texts(css("tbody td")) == [
      "Harvest supper", "1 Mar 2027", "Music or Roof", "£1,250.50", "£0.00", "£0.00", "£1,250.50",
    ]
    expect not reader.is_visible("Record a gift")
  })
}

test "a gift is refused if it hasn't arrived, or its purpose isn't on the list" {
  play(() => {
    tess = treasurer()
    expect give(tess, "Promised", 10, [], on: "2027-03-02") fails e
      and e.message.contains("still to come")
    expect give(tess, "Peal", 10, ["Roof", "Bells"]) fails e and e.message.contains("Bells isn't")
    expect tess.send(Server.gifts.list()).is_empty()
  })
}

test "a purpose that a gift allows can't be removed" {
  play(() => {
    tess = treasurer()
    _ = give(tess, "Slates", 10, ["Roof", "Roof"])
    expect tess.send(Server.gifts.list())[0].purposes == "Roof"
    expect tess.send(Server.purposes.remove("Roof")) fails e and e.message.contains("in use")
  })
}

test "a gift is recorded once, whatever the network does" with test_tabs {
  play(() => {
    tess = treasurer()
    tab = tess.open_tab("/gifts/new")
    tab.type("Name of the gift", "Collection")
    tab.type("Amount", "80")
    tab.click("Any purpose")
    tab.set_network(each(:lost_request(1), :lost_reply(1), :repeat(5s)))
    tab.click("Record gift")
    wait(45s)
    expect tess.send(Server.gifts.list()).map(it => it.purposes) == ["any purpose"]
  })
}

test "a member sees what became of each gift" with test_tabs {
  play(() => {
    tab = busy_chapel().max.open_tab("/gifts")
    expect tab.texts(css("tbody td:first-child"))
      == ["February collections", "Roof appeal", "Spring concert", "Legacy of Edith Pugh"]
    expect tab.texts(css("tbody td:nth-child(5)")) == ["£0.00", "£3,150.50", "£0.00", "£180.00"]
    expect tab.texts(css("tbody td:nth-child(6)")) == ["£0.00", "£900.00", "£0.00", "£1,400.00"]
    expect tab.texts(css("tbody td:nth-child(7)")) == ["£350.25", "£149.50", "£600.00", "£420.00"]

    tab.click("Roof appeal")
    expect tab.texts(css(".stats dd")) == ["£4,200.00", "£3,150.50", "£900.00", "£149.50"]
    expect tab.texts(css(".uses a, .uses .badge, .uses .number"))
      == ["Re-slate the vestry", "Paid", "£3,150.50", "New gutters", "Set aside", "£900.00"]
    for (stripe, pence) in [("spent", 315050), ("set-aside", 90000), ("free", 14950)] {
      expect (tab.attribute(css(".bar .{stripe}"), "style") else "").contains("flex-grow: {pence}")
    }
  })
}

test "what's left to pay of a part-paid purchase is marked as set aside" with test_tabs {
  play(() => {
    tab = roof_begun().ann.open_tab("/gifts")
    tab.click("Roof appeal")
    expect tab.texts(css(".uses .badge, .uses .number"))
      == ["Paid", "£1,500.00", "Set aside", "£2,500.00"]
  })
}
