// The finished socks: each order's pairs, and the odd ones apart.
import fields
import extra/data_table
import ../rules/factory { Factory }
import ../rules/ledger { Shelf }
import ../state
import ./sock { Sock }
import ./words

data Row {
  order: Size,
  customer: Text,
  sock: Text,
  ordered: Int,
  pairs: Int,
  odd: Int,
  is_closed: Bool,
}

pub Row is fields.Fields

fn row_of(factory: Factory, shelves: [Shelf], id: Size) -> Row {
  order = factory.orders[id]
  own = shelves.filter(shelf => shelf.order == id)
  Row {
    order: id,
    customer: order.customer,
    sock: "{order.style} · {order.shade.label}",
    ordered: order.pairs.total(),
    pairs: own.sum(shelf => shelf.pairs),
    odd: own.count(shelf => shelf.has_odd_sock),
    is_closed: order.is_closed,
  }
}

pub view Warehouse() {
  live shelves = ledger.shelves(state.factory)

  <OddSocks shelves={@shelves.filter(shelf => shelf.has_odd_sock).reversed()}/>
  <PairTable shelves={@shelves}/>
}

view OddSocks(shelves: [Shelf]) {
  <section>
    <header class="section-heading">
      <h2>{shelves.size.with_noun("odd sock", "odd socks")}</h2>
      <p>"These are good, but their order has no partner of the same size and dye bath."</p>
    </header>
    if shelves.is_empty() {
      <p class="empty">"No finished sock is on its own."</p>
    } else {
      <ul class="panel washing-line" tabindex="0" aria-label="Odd socks">
        for shelf in shelves key (shelf.order, shelf.size, shelf.bath) {
          order = state.factory.orders.get(shelf.order) else continue
          <li>
            <div class="pegged"><Sock shade={order.shade} height={56 + 8 * Int(shelf.size)}/></div>
            <strong>"{shelf.size.label} · {words.bath(shelf.bath)}"</strong>
            <small>{order.style}</small>
            <small>{order.customer}</small>
          </li>
        }
      </ul>
    }
  </section>
}

view PairTable(shelves: [Shelf]) {
  live rows =
    List.filled_by(state.factory.orders.size, id => row_of(state.factory, shelves, id)).reversed()
  live table = data_table.table(@rows, row => "{row.order}", [
    data_table.column("customer", "Customer"),
    data_table.column("sock", "Sock"),
    data_table.column("ordered", "Pairs ordered"),
    data_table.column("pairs", "Pairs finished"),
    data_table.column("odd", "Odd socks"),
    data_table.column("is_closed", "Order"),
  ])

  <section>
    <header class="section-heading"><h2>"Finished pairs"</h2></header>
    <div class="panel stack">
      <data_table.Table table={@table} label="Finished pairs" empty="There are no orders yet.">
        view cell(row, field) {
          match field {
            "is_closed" if row.is_closed => <Reopen row={row}/>
            "is_closed" => "Open"
            else => "{@table.cell_text(row, field)}"
          }
        }
      </data_table.Table>
      <data_table.Footer table={@table}/>
    </div>
  </section>
}

view Reopen(row: Row) {
  news = "The order for {row.customer} is back on the board."

  <button
    class="link"
    aria-label="Reopen {row.customer}"
    on.click={state.make(:reopen_order(row.order), news)}
  >
    "Reopen"
  </button>
}
