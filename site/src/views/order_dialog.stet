// An order's forecast in full, with the losses that it goes by.
import fields
import extra/data_table
import widgets/dialog
import ../dialogs
import ../questions { Question }
import ../rules/losses { Source }
import ../rules/stages
import ../rules/standing { SizeFigures, Standing }
import ../state
import ./dialog_parts { Heading }
import ./words

data Row { label: Text, ordered: Int, finished: Int, expected: Int, missing: Int, odd: Int }
pub Row is fields.Fields

fn row_of(label: Str, by_size: [SizeFigures]) -> Row {
  Row {
    label,
    ordered: by_size.sum(figures => figures.ordered),
    finished: by_size.sum(figures => figures.finished),
    expected: by_size.sum(figures => figures.expected),
    missing: by_size.sum(figures => figures.missing),
    odd: by_size.sum(figures => figures.odd),
  }
}

pub view OrderDialog(standing: Standing) {
  order = standing.order

  <dialog.Dialog class="roomy" aria-label="Order for {order.customer}" on.close={dialogs.close()}>
    <div class="stack" tabindex="-1" autofocus>
      <Heading title={order.customer} order={order}/>
      <p>"Due {words.formatted(order.due, "%A %-d %B %Y")}"</p>
      <h3>
        if state.outlook == :bad { "Pairs, after a bad week" } else { "Pairs" }
      </h3>
      <PairsTable by_size={standing.by_size}/>
      <h3>"Usual losses for this style"</h3>
      <Rates style={order.style}/>
      <small>{words.unsettled_counts}</small>
      <footer class="row">
        <button on.click={dialogs.open(:edit_order(standing))}>"Edit order"</button>
        <button on.click={dialogs.open(:plan(standing))}>"Start a lot"</button>
        <button on.click={close_order(standing)}>"Close order"</button>
        <button class="primary end" on.click={dialogs.close()}>"Done"</button>
      </footer>
    </div>
  </dialog.Dialog>
}

view PairsTable(by_size: [SizeFigures]) {
  live rows =
    by_size.map(figures => row_of(figures.size.label, [figures])) + [row_of("All sizes", by_size)]
  live table = data_table.table(@rows, row => row.label, [
    data_table.column("label", "Size", sortable: false),
    data_table.column("ordered", "Ordered", sortable: false),
    data_table.column("finished", "Finished", sortable: false),
    data_table.column("expected", "Expected", sortable: false),
    data_table.column("missing", "Short", sortable: false),
    data_table.column("odd", "Odd socks expected", sortable: false),
  ])

  <data_table.Table table={@table} label="Pairs by size"/>
}

view Rates(style: Str) {
  <dl class="rates">
    for stage in stages.working {
      rate = losses.rate(state.factory, stage, style)
      <div>
        <dt>{stage.label}</dt>
        <dd><strong>{words.percent(rate.loss)}</strong><small>{origin(rate.source)}</small></dd>
      </div>
    }
  </dl>
}

table origin(source: Source) -> Str {
  :style   => "its own counts"
  :factory => "all styles"
  :assumed => "assumed"
}

fn close_order(standing: Standing) {
  news = "Closed the order for {standing.order.customer}."
  if standing.status == :complete { return state.make(:close_order(standing.id), news) }

  var detail = "Its pairs aren't all finished. Its lots will leave the board until it's reopened."
  waiting = state.factory.cards()
    .filter(card => card.order == standing.id and card.part.stage == :dyeing)
    .filter(card => not state.factory.is_dyed(card.part))
    .sum(card => card.part.socks.total())
  if waiting > 0 {
    detail += " Its {words.socks(waiting)} in the dyehouse will still be dyed."
  }

  question = Question {
    title: "Close this order early?",
    detail,
    accept: "Close it",
    holds: :any_day,
  }

  state.make(:close_order(standing.id), news, question: question)
}
