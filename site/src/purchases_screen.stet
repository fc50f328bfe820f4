// Every purchase, in a table.
import locale
import extra/data_table { DataTable, FilterOption }
import ../../share/money { pounds }
import ../../share/proposal { Stage }
import ../../src/account
import ../../src/purchases
import ./layout { Shell }
import ./stage_badge { StageBadge }

view PurchasesScreen() at "/purchases" in Shell {
  live me = await Server.account.me()
  live rows = await Server.purchases.list()
  live stages = Stage.all.map(it => FilterOption { value: it.name, label: it.label })
  live columns = [
    data_table.column("title", "Purchase", cell_class: "wrap"),
    data_table.column("purpose", "Purpose", filter: true),
    data_table.column("proposed_on", "Proposed"),
    data_table.column("stage", "Status", options: @stages),
    data_table.column("amount", "Amount"),
  ]
  live table = data_table.table(@rows, it => it.id, @columns, default_sort: "-proposed_on")

  <title>"Purchases"</title>
  <header>
    <hgroup>
      <h1>"Purchases"</h1>
      <p>"Each is proposed, voted on, and then paid."</p>
    </hgroup>
    if @me.may.has(:propose) {
      <a class="button primary" href="/purchases/new">"Propose a purchase"</a>
    }
  </header>
  <DataTable table={@table} label="Purchases" empty="Nothing has been proposed yet.">
    view cell(row, field) {
      match field {
        "title" => <a class="row-link" href="/purchases/{row.id}">{row.title}</a>
        "purpose" => "{row.purpose}"
        "proposed_on" => "{locale.date(row.proposed_on)}"
        "stage" => {
          <StageBadge stage={row.stage}/>
          if row.short_by > 0 {
            " " <span class="badge danger">"{pounds(row.short_by)} short"</span>
          }
        }
        else => "{pounds(row.amount)}"
      }
    }
  </DataTable>
}
