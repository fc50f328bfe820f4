// Every gift, in a table.
import locale
import extra/data_table { DataTable }
import ../../share/gift { Balance }
import ../../share/money { pounds }
import ../../src/account
import ../../src/gifts { GiftRow }
import ./balance { BalanceBar }
import ./layout { Shell }

view GiftsScreen() at "/gifts" in Shell {
  live me = await Server.account.me()
  live rows = await Server.gifts.list()
  live columns = [
    data_table.column("title", "Gift", cell_class: "wrap"),
    data_table.column("received_on", "Received"),
    data_table.column("purposes", "Given for", filter: true, cell_class: "wrap"),
    data_table.column("given", "Given"),
    data_table.column("spent", "Spent"),
    data_table.column("set_aside", "Set aside"),
    data_table.column("free", "Free"),
  ]
  live table = data_table.table(@rows, it => it.id, @columns, default_sort: "-received_on")

  <title>"Gifts"</title>
  <header>
    <hgroup>
      <h1>"Gifts"</h1>
      <p>"What was given, and what became of it."</p>
    </hgroup>
    if @me.may.has(:keep_gifts) {
      <a class="button primary" href="/gifts/new">"Record a gift"</a>
    }
  </header>
  <DataTable table={@table} label="Gifts" empty="No gifts have been recorded yet.">
    view cell(row, field) {
      match field {
        "title" => <Name row={row}/>
        "received_on" => "{locale.date(row.received_on)}"
        "purposes" => "{row.purposes}"
        "given" => "{pounds(row.given)}"
        "spent" => "{pounds(row.spent)}"
        "set_aside" => "{pounds(row.set_aside)}"
        else => <strong>{pounds(row.free)}</strong>
      }
    }
  </DataTable>
}

view Name(row: GiftRow) {
  <div class="gift-name">
    <a class="row-link" href="/gifts/{row.id}">{row.title}</a>
    <BalanceBar balance={Balance { given: row.given, spent: row.spent, set_aside: row.set_aside }}/>
  </div>
}
