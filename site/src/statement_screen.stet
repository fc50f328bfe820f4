// The year's statement, to read, print or download.
import browser
import csv
import icons { Icon }
import locale
import router
import extra/data_table
import ../../share/money { Pounds, pounds }
import ../../src/statement { GiftYear, PaidBill, RefundedBill, Statement }
import ./layout { Shell }

view StatementScreen(year: Int? = none) at "/statement" in Shell {
  live report = await Server.statement.for_year(year)
  live gifts = @report.gifts

  <title>"Statement for {year_name(@report.year)}"</title>
  <header>
    <hgroup>
      <h1>"Statement of gifts"</h1>
      <p>"For the year from 1 September {@report.year} to 31 August {@report.year + 1}"</p>
    </hgroup>
    <div class="row screen-only">
      <select
        aria-label="Year"
        value={@report.year}
        on.change={router.push("/statement?year={value}")}
      >
        for choice in @report.years { <option value={choice}>{year_name(choice)}</option> }
      </select>
      <button on.click={download(@report)}><Icon name={icons.download}/>"Spreadsheet"</button>
      <button on.click={Window.print()}><Icon name={icons.printer}/>"Print"</button>
    </div>
  </header>
  <dl class="stats">
    <div><dt>"Brought forward"</dt><dd>{pounds(@gifts.sum(it => it.brought_forward))}</dd></div>
    <div><dt>"Received"</dt><dd>{pounds(@gifts.sum(it => it.received))}</dd></div>
    <div><dt>"Spent"</dt><dd>{pounds(@gifts.sum(it => it.spent))}</dd></div>
    <div><dt>"Refunded"</dt><dd>{pounds(@gifts.sum(it => it.refunded))}</dd></div>
    <div><dt>"Carried forward"</dt><dd>{pounds(@gifts.sum(it => it.carried_forward))}</dd></div>
  </dl>
  <section class="by-gift"><h2>"Gift by gift"</h2><GiftTable gifts={@gifts}/></section>
  <section class="by-bill"><h2>"Bills paid"</h2><BillTable bills={@report.bills}/></section>
  if not @report.refunds.is_empty() {
    <section class="by-refund"><h2>"Refunds"</h2><RefundTable refunds={@report.refunds}/></section>
  }
}

fn year_name(year: Int) -> Text { "{year}–{((year + 1) % 100).zero_pad(2)}" }

view GiftTable(gifts: List<GiftYear>) {
  live columns = [
    data_table.column("title", "Gift", cell_class: "wrap"),
    data_table.column("purposes", "Given for", cell_class: "wrap"),
    data_table.column("brought_forward", "Brought forward", width: 160),
    data_table.column("received", "Received", width: 125),
    data_table.column("spent", "Spent", width: 125),
    data_table.column("refunded", "Refunded", width: 125),
    data_table.column("carried_forward", "Carried forward", width: 160),
  ]
  live table = data_table.table(gifts, it => it.id, @columns, is_paged: false)

  <data_table.Table table={@table} label="Gifts" empty="The chapel held no gifts in this year.">
    view cell(gift, field) {
      match field {
        "title" => <a class="row-link" href="/gifts/{gift.id}">{gift.title}</a>
        "purposes" => "{gift.purposes}"
        "brought_forward" => "{or_dash(gift.brought_forward)}"
        "received" => "{or_dash(gift.received)}"
        "spent" => "{or_dash(gift.spent)}"
        "refunded" => "{or_dash(gift.refunded)}"
        else => <strong>{pounds(gift.carried_forward)}</strong>
      }
    }
  </data_table.Table>
}

fn or_dash(amount: Pounds) -> Text {
  if amount == 0 { "–" } else { pounds(amount) }
}

view BillTable(bills: List<PaidBill>) {
  live columns = [
    data_table.column("title", "Purchase", cell_class: "wrap"),
    data_table.column("paid_on", "Paid on", width: 130),
    data_table.column("purpose", "Purpose", width: 130),
    data_table.column("reference", "Reference", width: 120),
    data_table.column("sources", "Paid with", sortable: false, cell_class: "wrap"),
    data_table.column("amount", "Amount", width: 120),
  ]
  live table = data_table.table(bills, it => it.id, @columns, is_paged: false)

  <data_table.Table table={@table} label="Bills" empty="No bills were paid in this year.">
    view cell(bill, field) {
      match field {
        "title" => <a class="row-link" href="/purchases/{bill.purchase_id}">{bill.title}</a>
        "paid_on" => "{locale.date(bill.paid_on)}"
        "amount" => <strong>{pounds(bill.amount)}</strong>
        else => "{@table.cell_text(bill, field)}"
      }
    }
  </data_table.Table>
}

view RefundTable(refunds: List<RefundedBill>) {
  live columns = [
    data_table.column("title", "Purchase", cell_class: "wrap"),
    data_table.column("refunded_on", "Refunded on", width: 140),
    data_table.column("bill_paid_on", "Bill of", width: 130),
    data_table.column("reason", "Reason", sortable: false, cell_class: "wrap"),
    data_table.column("shares", "Returned", sortable: false, cell_class: "wrap"),
    data_table.column("amount", "Amount", width: 120),
  ]
  live table = data_table.table(refunds, it => it.id, @columns, is_paged: false)

  <data_table.Table table={@table} label="Refunds">
    view cell(refund, field) {
      match field {
        "title" => <a class="row-link" href="/purchases/{refund.purchase_id}">{refund.title}</a>
        "refunded_on" => "{locale.date(refund.refunded_on)}"
        "bill_paid_on" => "{locale.date(refund.bill_paid_on)}"
        "amount" => <strong>{pounds(refund.amount)}</strong>
        else => "{@table.cell_text(refund, field)}"
      }
    }
  </data_table.Table>
}

fn download(report: Statement) {
  var sheet = csv.Writer.for_people(',')
  sheet.write_row([
    "Gift", "Given for", "Brought forward", "Received", "Spent", "Refunded", "Carried forward",
  ])
  for gift in report.gifts {
    figures = [gift.brought_forward, gift.received, gift.spent, gift.refunded, gift.carried_forward]
    sheet.write_row([gift.title, gift.purposes] + figures.map(it => "{it}"))
  }

  sheet.write_row(["", "", "", "", "", ""])
  sheet.write_row(["Purchase", "Paid on", "Purpose", "Reference", "Paid with", "Amount"])
  for bill in report.bills {
    sheet.write_row([
      bill.title,
      "{bill.paid_on}",
      bill.purpose,
      bill.reference,
      bill.sources,
      "{bill.amount}",
    ])
  }

  if not report.refunds.is_empty() {
    sheet.write_row(["", "", "", "", "", ""])
    sheet.write_row(["Purchase", "Refunded on", "Bill of", "Reason", "Returned", "Amount"])
  }

  for it in report.refunds {
    sheet.write_row([
      it.title,
      "{it.refunded_on}",
      "{it.bill_paid_on}",
      it.reason,
      it.shares,
      "{it.amount}",
    ])
  }

  // Excel needs the mark at the start to read a pound sign.
  Files.download(File(["\u{feff}{sheet.take_text()}"], "statement-{report.year}.csv"))
}
