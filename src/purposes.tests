import test_tabs { css }
import server/scenarios
import ./main { play }
import ./people { joined }

test "the treasurer adds and removes purposes, and a trustee only reads them"
    with scenarios, test_tabs {
  play(() => {
    tab = joined("Tess", [:treasurer]).open_tab("/purposes")
    tab.click("Add Roof")
    for name in [" Flowers ", "Bells", "roof"] {
      tab.type("New purpose", name)
      tab.click("Add")
    }

    expect tab.is_visible("Roof is already a purpose.")
    tab.click("Remove Bells")

    reader = joined("Ann", [:trustee]).open_tab("/purposes")
    expect reader.texts(css(".purposes h2")) == ["Flowers", "Roof"]
    expect not reader.is_visible("New purpose") and not reader.is_visible("Remove Roof")
  })
}
