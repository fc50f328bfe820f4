import test_tabs { BrowserTab, css }
import server/scenarios { wait }
import ./account { signed_in }
import ./main { play }
import ./sample { busy_chapel, roof_begun }
import ./scenes { approved, give, pay, refund, treasurer, trustees }

with scenarios

fn gift_rows(tab: BrowserTab) -> List<Text> {
  tab.texts(css(".by-gift tbody tr:has(a) td")).chunks(7).map(row => row.join(" | "))
}

test "the statement splits the gifts at 1 September, and leaves out what's only set aside"
    with test_tabs {
  play(() => {
    tab = busy_chapel().max.open_tab("/statement")
    expect tab.texts(css(".stats dd"))
      == ["£2,600.00", "£4,550.25", "£3,330.50", "£0.00", "£3,819.75"]
    expect gift_rows(tab) == [
      "Legacy of Edith Pugh | Children or Music | £2,000.00 | – | £180.00 | – | £1,820.00",
      "Spring concert | Music or Roof | £600.00 | – | – | – | £600.00",
      "Roof appeal | Roof | – | £4,200.00 | £3,150.50 | – | £1,049.50",
      "February collections | any purpose | – | £350.25 | – | – | £350.25",
    ]
    expect tab.texts(css(".by-bill a, .by-bill strong"))
      == ["Re-slate the vestry", "£3,150.50", "Holiday club crafts", "£180.00"]

    tab.click("Spreadsheet")
    sheet = tab.downloads()[0].text()
    expect sheet.contains("Roof appeal,Roof,0.00,4200.00,3150.50,0.00,1049.50")
    expect sheet.contains(
      "Holiday club crafts,2027-03-01,Children,,£180.00 from Legacy of Edith Pugh,180.00"
    )

    tab.type("Year", "2025–26")
    expect tab.texts(css(".stats dd")) == ["£0.00", "£2,600.00", "£0.00", "£0.00", "£2,600.00"]
    expect tab.is_visible("No bills were paid in this year.")
  })
}

test "a new year brings forward what's left, and drops the gifts that are used up" {
  play(() => {
    (tess, (ann, bo, _)) = (treasurer(), trustees())
    _ = [give(tess, "Roof appeal", 100, ["Roof"]), give(tess, "Collections", 100, [])]
    pay(tess, approved(ann, bo, "Slates", 130, "Roof"), 130)
    wait(24h * 184)
    report = signed_in("tess").send(Server.statement.for_year(none))
    expect report.years == [2027, 2026] and report.bills.is_empty()
    expect report.gifts.map(it => "{it.title} {it.brought_forward} {it.spent}")
      == ["Collections 70.00 0.00"]
    expect signed_in("tess").send(Server.statement.for_year(1999)) fails e and e.kind is :not_found
  })
}

// Both are approved in March, from the collections. In September the slates move to a new gift, and
// only then are they marked as paid on 31 August. The lead is paid on the new year's first day.
test "a bill that's marked after its year has ended counts in that year, and uses no later gift"
    with test_tabs {
  play(() => {
    (tess, (ann, bo, _)) = (treasurer(), trustees())
    _ = give(tess, "Collections", 200, [])
    (slates, lead) =
      (approved(ann, bo, "Slates", 100, "Roof"), approved(ann, bo, "Lead", 7, "Roof"))
    wait(24h * 190)
    later = signed_in("tess")
    _ = give(later, "Harvest appeal", 60, ["Roof"], on: "2027-09-05")
    pay(later, slates, 100, on: "2027-08-31")
    pay(later, lead, 7, on: "2027-09-01")

    tab = later.open_tab("/statement?year=2026")
    expect gift_rows(tab) == ["Collections | any purpose | – | £200.00 | £100.00 | – | £100.00"]
    expect tab.texts(css(".stats dd")) == ["£0.00", "£200.00", "£100.00", "£0.00", "£100.00"]
    expect tab.texts(css(".by-bill a")) == ["Slates"]

    tab.type("Year", "2027–28")
    expect gift_rows(tab) == [
      "Collections | any purpose | £100.00 | – | £7.00 | – | £93.00",
      "Harvest appeal | Roof | – | £60.00 | – | – | £60.00",
    ]
    expect tab.texts(css(".stats dd")) == ["£100.00", "£60.00", "£7.00", "£0.00", "£153.00"]
    expect tab.texts(css(".by-bill a")) == ["Lead"]
  })
}

test "each bill and refund counts in the year of its own date, and a refund isn't received"
    with test_tabs {
  play(() => {
    id = roof_begun().id
    wait(24h * 950)
    tess = signed_in("tess")
    pay(tess, id, 3500, on: "2027-09-01")
    refund(tess, id, 1, 1200, on: "2028-09-01")
    expect tess.send(Server.statement.for_year(none)).years == [2029, 2028, 2027, 2026]

    tab = tess.open_tab("/statement?year=2026")
    expect gift_rows(tab) == [
      "Roof appeal | Roof | – | £4,000.00 | £1,500.00 | – | £2,500.00",
      "Legacy | any purpose | – | £3,000.00 | – | – | £3,000.00",
    ]
    expect tab.texts(css(".by-bill strong, .by-refund strong")) == ["£1,500.00"]

    tab.type("Year", "2027–28")
    expect gift_rows(tab) == [
      "Roof appeal | Roof | £2,500.00 | – | £2,500.00 | – | £0.00",
      "Legacy | any purpose | £3,000.00 | – | £1,000.00 | – | £2,000.00",
    ]
    expect tab.texts(css(".by-bill strong, .by-refund strong")) == ["£3,500.00"]

    tab.type("Year", "2028–29")
    expect gift_rows(tab) == [
      "Roof appeal | Roof | – | – | – | £200.00 | £200.00",
      "Legacy | any purpose | £2,000.00 | – | – | £1,000.00 | £3,000.00",
    ]
    expect tab.texts(css(".stats dd")) == ["£2,000.00", "£0.00", "£0.00", "£1,200.00", "£3,200.00"]
    expect tab.is_visible("No bills were paid in this year.")
    returned = "£1,000.00 to Legacy and £200.00 to Roof appeal"
    expect tab.texts(css(".by-refund tbody td"))
      == ["Re-roof", "1 Sept 2028", "1 Sept 2027", "Overcharged.", returned, "£1,200.00"]

    tab.click("Spreadsheet")
    sheet = tab.downloads()[0].text()
    expect sheet.contains("Roof appeal,Roof,0.00,0.00,0.00,200.00,200.00")
    expect sheet.contains("Re-roof,2028-09-01,2027-09-01,Overcharged.,\"{returned}\",1200.00")
  })
}
