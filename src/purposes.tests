import test_tabs { css }
import server/scenarios
import ./main { play }
import ./people { joined }
import ./sample { busy_chapel }

test "the treasurer adds and removes purposes, and a trustee only reads them"
    with scenarios, test_tabs {
  play(() => {
    tab = joined("Tess", [:treasurer]).open_tab("/purposes")
    tab.click("Add Roof")
    for name in [" Flowers ", "Bells", "roof"] {
      tab.type("New purpose", name)
      tab.click("Add")
    }

    expect tab.is_visible("Roof is already a purpose.")
    tab.click("Remove Bells")

    reader = joined("Ann", [:trustee]).open_tab("/purposes")
    expect reader.texts(css(".purposes h2")) == ["Flowers", "Roof"]
    expect not reader.is_visible("New purpose") and not reader.is_visible("Remove Roof")
  })
}

// Children can have the legacy's 420, and 600 more if the organ moves to the concert.
test "each purpose shows the most that it could spend" with scenarios, test_tabs {
  play(() => {
    tab = busy_chapel().tess.open_tab("/purposes")
    expect tab.texts(css(".purposes h2")) == ["Children", "Music", "Roof"]
    expect tab.texts(css(".available dd")) == ["£1,370.25", "£1,370.25", "£1,099.75"]
    expect tab.texts(css("dl > :nth-child(2) dd")) == ["£0.00", "£1,400.00", "£900.00"]
    expect tab.texts(css("dl > :nth-child(3) dd")) == ["£180.00", "£0.00", "£3,150.50"]
    expect not tab.is_visible("Remove Roof")
  })
}
