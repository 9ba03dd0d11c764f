import ../dialogs
import ../rules/standing { SizeFigures, Standing, Status }
import ./sock { Sock }
import ./words

pub view OrderCard(standing: Standing) {
  order = standing.order

  <article class="order" aria-label={order.customer} data-tone={tone(standing.status)}>
    <header>
      <Sock shade={order.shade} height={42}/>
      <div>
        <h3>{order.customer}</h3>
        <small>"{order.style} · {order.shade.label}"</small>
      </div>
    </header>
    <div class="facts">
      <span class="badge {tone(standing.status)}">{headline(standing)}</span>
      <small>"Due {words.day(order.due)}"</small>
    </div>
    <div class="gauges">
      <small class="caption">"Pairs expected / ordered"</small>
      for figures in standing.by_size {
        if figures.ordered > 0 { <Gauge figures={figures}/> }
      }
    </div>
    <p class="advice">{advice(standing)}</p>
    <footer>
      <button
        class="small"
        aria-label="Details for {order.customer}"
        on.click={dialogs.open(:order(standing))}
      >
        "Details"
      </button>
      if standing.missing_pairs() > 0 {
        <button
          class="small primary"
          aria-label="Plan knitting for {order.customer}"
          on.click={dialogs.open(:plan(standing))}
        >
          "Plan knitting"
        </button>
      }
    </footer>
  </article>
}

// The whole bar is the order. It's dark for finished pairs, pale for expected ones, and red for the
// rest.
view Gauge(figures: SizeFigures) {
  <small>{figures.size.label}</small>
  <div
    class="bar"
    class.short={figures.missing > 0}
    role="img"
    aria-label="{words.pairs(figures.finished)} finished, {figures.missing} short"
  >
    <div class="expected" style.width="{min(100, 100 * figures.expected / figures.ordered)}%"></div>
    <div class="finished" style.width="{min(100, 100 * figures.finished / figures.ordered)}%"></div>
  </div>
  <span class="figures">
    <strong class.danger={figures.missing > 0}>{figures.expected.with_commas()}</strong>
    <small>" / {figures.ordered.with_commas()}"</small>
  </span>
}

table tone(status: Status) -> Literal {
  :short                 => "danger"
  :bath_trouble or :late => "warning"
  :not_started           => "primary"
  :covered or :complete  => "success"
}

fn headline(standing: Standing) -> Text {
  match standing.status {
    :not_started => "Not started"
    :complete => "Ready to ship"
    :short => "{words.pairs(standing.missing_pairs())} short"
    :bath_trouble => "Missing a bath"
    :late => "Running late"
    :covered => "Covered"
  }
}

fn advice(standing: Standing) -> Text {
  finish = standing.finish_day.map(day => "It should be finished on {words.day(day)}.") else ""
  extra = standing.extra_socks_underway
  match standing.status {
    :not_started | :short => call_for_knitting(standing)
    :complete => "Every pair is finished."
    :bath_trouble => "There are enough socks, but some need a later dye bath."
    :covered if extra > 0 =>
      "That counts {extra.with_noun("extra sock", "extra socks")} underway. {finish}"
    :covered | :late => finish
  }
}

fn call_for_knitting(standing: Standing) -> Text {
  (some(socks), some(plan)) = (standing.proposal, standing.catch_up)
    else return "At these losses, no one lot could make up the order."

  call = "Knit {words.socks(socks.total())}. {words.race(plan.race)}"
  if_it_waits = if plan.best.finished_on > standing.order.due {
    "{call} They'd be finished after the due date."
  } else if plan.best.dyeing is :hold(_) {
    "{call} There's time to hold it."
  } else {
    call
  }

  if standing.must_go_first {
    "{if_it_waits} They'd catch it if knitted first."
  } else {
    if_it_waits
  }
}
