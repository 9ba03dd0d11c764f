// Accounts for every sock that has been knitted, in all and lot by lot.
import fields
import extra/data_table
import ../dialogs
import ../rules/factory { Factory }
import ../rules/ledger { Balance }
import ../rules/lots { Lot }
import ../state

data Row {
  lot: Int,
  name: Text,
  customer: Text,
  style: Text,
  good: Int,
  rejected: Int,
  unfinished: Int,
  knitted: Int,
}

pub Row is fields.Fields

fn row_of(factory: Factory, lot: Lot) -> Row {
  Balance { good, rejected, unfinished, knitted } = Balance([lot])
  order = factory.orders[lot.order]
  Row {
    lot: lot.number,
    name: "Lot {lot.number}",
    customer: order.customer,
    style: order.style,
    good,
    rejected,
    unfinished,
    knitted,
  }
}

pub view Totals() {
  live balance = Balance(state.factory.lots)

  shares: List<(Literal, Int)> = [
    ("good", @balance.good),
    ("rejected", @balance.rejected),
    ("unfinished", @balance.unfinished),
  ]

  <section>
    <header class="section-heading">
      <h2>"Every sock"</h2>
      <p>"A sock is good once it has passed pairing, and unfinished while it's on the floor."</p>
    </header>
    <div class="panel">
      <p class="sum">
        for index, (name, socks) in shares key index {
          if index > 0 { " + " }
          <span class={name}><strong>{socks.with_commas()}</strong>" {name}"</span>
        }
        " = "
        <span><strong>{@balance.knitted.with_commas()}</strong>" knitted"</span>
      </p>
      <div class="shares" aria-hidden="true">
        for index, (name, socks) in shares key index {
          <div class={name} style.flex-grow={socks}></div>
        }
      </div>
    </div>
  </section>
}

pub view LotTable() {
  live rows = state.factory.lots.map(lot => row_of(state.factory, lot))
  live table = data_table.table(
    @rows,
    row => "{row.lot}",
    [
      data_table.column("lot", "Lot", width: 90, also_shows: ["name"]),
      data_table.column("customer", "Customer"),
      data_table.column("style", "Style", filter: true),
      data_table.column("good", "Good", searchable: false),
      data_table.column("rejected", "Rejected", searchable: false),
      data_table.column("unfinished", "Unfinished", searchable: false),
      data_table.column("knitted", "Knitted", searchable: false),
    ],
    default_sort: "-lot",
  )

  <section>
    <header class="section-heading"><h2>"Lot by lot"</h2></header>
    <div class="panel stack">
      <data_table.Toolbar table={@table}/>
      <data_table.Table table={@table} label="Lots" empty="No lots have been started.">
        view cell(row, field) {
          match field {
            "lot" => <button class="link" on.click={dialogs.open(:lot(row.lot))}>{row.name}</button>
            else => "{@table.cell_text(row, field)}"
          }
        }
      </data_table.Table>
      <data_table.Footer table={@table}/>
    </div>
  </section>
}
