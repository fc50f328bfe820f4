import test_tabs { css, wait }
import server/scenarios
import ./main { play }
import ./people { joined }
import ./scenes { gift_of, give, treasurer }
import ./purposes

with scenarios

test "the treasurer records a gift, and a member sees it" with test_tabs {
  play(() => {
    tab = treasurer().open_tab("/gifts")
    tab.click("Record a gift")
    tab.type("Name of the gift", "Harvest supper")
    tab.type("Amount", "1250.50")
    expect tab.value("Received on") == "2027-03-01"
    tab.click("Only certain purposes")
    tab.click("Record gift")
    expect tab.is_visible("Choose at least one purpose.")
    tab.click("Roof")
    tab.click("Music")
    tab.click("Record gift")
    expect tab.texts(css(".minutes p"))
      == ["Tess recorded the gift “Harvest supper”, £1,250.50 for Music or Roof."]

    reader = joined("Max").open_tab("/gifts")
    expect reader.texts(css("tbody td"))
      == ["Harvest supper", "1 Mar 2027", "Music or Roof", "£1,250.50"]
    expect not reader.is_visible("Record a gift")
  })
}

test "a gift is refused if it hasn't arrived, or its purpose isn't on the list" {
  play(() => {
    tess = treasurer()
    expect give(tess, "Promised", 10, [], on: "2027-03-02") fails e
      and e.message.contains("still to come")
    expect give(tess, "Peal", 10, ["Roof", "Bells"]) fails e and e.message.contains("Bells isn't")
    expect tess.send(Server.gifts.list()).is_empty()
  })
}

test "a purpose that a gift allows can't be removed" {
  play(() => {
    tess = treasurer()
    _ = give(tess, "Slates", 10, ["Roof", "Roof"])
    expect tess.send(Server.gifts.list())[0].purposes == "Roof"
    expect tess.send(Server.purposes.remove("Roof")) fails e and e.message.contains("in use")
  })
}

test "a gift is recorded once, whatever the network does" with test_tabs {
  play(() => {
    tess = treasurer()
    tab = tess.open_tab("/gifts/new")
    tab.type("Name of the gift", "Collection")
    tab.type("Amount", "80")
    tab.click("Any purpose")
    tab.set_network(each(:lost_request(1), :lost_reply(1), :repeat(5s)))
    tab.click("Record gift")
    wait(45s)
    expect tess.send(Server.gifts.list()).map(it => it.purposes) == ["any purpose"]
  })
}
