// The forecast for each open order.
import icons { Icon }
import ../dialogs
import ../rules/losses { Outlook }
import ../state
import ./order_card { OrderCard }
import ./words

pub view Orders() {
  live short = state.standings.filter(it => it.status == :short)

  <section>
    <header class="section-heading">
      <h2>"Orders"</h2>
      <p class="summary" role="status">
        if not @short.is_empty() {
          missing = words.pairs(@short.sum(it => it.missing_pairs()))
          "{@short.size.with_noun("order looks", "orders look")} short, by {missing}."
        } else if not state.standings.is_empty() {
          "No order in production looks short."
        }
      </p>
      <div class="key" aria-hidden="true">
        <small class="finished">"Finished"</small>
        <small class="expected">"Expected"</small>
        <small class="short">"Short"</small>
      </div>
      <div class="segmented" role="group" aria-label="Plan for">
        for outlook in Outlook.all {
          <button aria-pressed={outlook == state.outlook} on.click={state.plan_for(outlook)}>
            {outlook.label}
          </button>
        }
      </div>
      <button on.click={dialogs.open(:new_order)}><Icon name={icons.plus}/>"New order"</button>
    </header>
    if state.outlook == :bad {
      <p class="alert warning">
        "This is the forecast if every stage loses half as many socks again as usual."
      </p>
    }
    if state.standings.is_empty() {
      <p class="empty">
        "There are no open orders. Add one, and the board will propose its first lot."
      </p>
    }
    <div class="orders">
      for standing in state.standings { <OrderCard standing={standing}/> }
    </div>
  </section>
}
