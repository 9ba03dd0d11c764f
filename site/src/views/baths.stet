// The dye baths to come, with the lots that share each.
import ../calendar
import ../dialogs
import ../rules/factory { Card }
import ../rules/standing
import ../state
import ./sock { Sock }
import ./words

pub view Baths() {
  live open_baths = state.factory.open_baths()

  <section>
    <header class="section-heading">
      <h2>"Baths to come"</h2>
      <p>"No two baths give quite the same shade, so a sock only pairs with one from its own."</p>
    </header>
    if @open_baths.is_empty() {
      <p class="empty">"No baths are booked. A lot books one when it's started."</p>
    }
    <div class="baths">
      for id in @open_baths { <BathCard id={id}/> }
    </div>
  </section>
}

view BathCard(id: Size) {
  bath = state.factory.baths.get(id) else return
  cards = state.factory.cards_on(id)
  socks = cards.sum(card => card.part.socks.total())
  last_start = state.schedule.last_start(bath.day)
  has_no_line = state.lineup.next_start > last_start

  <article class="bath" aria-label={words.bath(id)}>
    <div class="line">
      for card in cards {
        <div class.dipped={card.part.stage == :dyeing}>
          <Sock shade={bath.shade} is_dyed={false} height={58}/>
        </div>
      }
    </div>
    <div class="dye" style.background-color={bath.shade.color}></div>
    <header>
      <div>
        <h3>"{words.bath(id)}, {words.day(bath.day)}"</h3>
        <small>"{bath.shade.label} · {words.socks(socks)}"</small>
      </div>
      <button
        class="small"
        aria-label="Change the day of {words.bath(id)}"
        on.click={dialogs.open(:move_bath(id))}
      >
        "Change day"
      </button>
    </header>
    <ul class="list">
      for card in cards { <Booked card={card}/> }
    </ul>
    <p class="last-call" class.warning={last_start <= calendar.today or has_no_line}>
      if last_start < calendar.today {
        "It's too late to start a lot for this bath."
      } else if has_no_line {
        "Only a lot that's knitted first can catch it."
      } else {
        "A small lot can catch it if it starts by {words.day(last_start)}."
      }
    </p>
  </article>
}

view Booked(card: Card) {
  order = state.factory.orders.get(card.order) else return

  <li>
    <div>{words.lot(card.id)}<small>"{order.customer} · {card.part.stage.label}"</small></div>
    match standing.timing(state.factory, state.lineup, card) {
      _ if order.is_closed => <span class="badge">"Order closed"</span>
      :on_time(0) => <span class="badge warning">"No time to spare"</span>
      :on_time(days) => <span class="badge success">"{words.days(days)} to spare"</span>
      :behind(days) => <span class="badge danger">"{words.days(days)} late"</span>
      :missed => <span class="badge danger">"Missed it"</span>
      :waiting | :dyed => <span class="badge primary">"In the dyehouse"</span>
    }
  </li>
}
