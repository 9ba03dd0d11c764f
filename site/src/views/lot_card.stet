import icons { Icon }
import ../calendar
import ../dialogs
import ../rules/factory { Card }
import ../rules/sizes { SockSize }
import ../rules/standing
import ../state
import ./sock { Sock }
import ./words

pub view LotCard(card: Card) {
  order = state.factory.orders.get(card.order) else return

  <article class="lot" aria-label={words.lot(card.id)}>
    <header>
      <Sock shade={order.shade} is_dyed={state.factory.is_dyed(card.part)}/>
      <div>
        <div class="title">
          <h4>{words.lot(card.id)}</h4>
          if state.factory.is_extra(card.order, card.id.lot) {
            <span class="badge primary">"Extra"</span>
          }
        </div>
        <small class="customer">{order.customer}</small>
      </div>
    </header>
    <dl>
      for size in SockSize.all {
        <div class.zero={card.part.socks.at(size) == 0}>
          <dt>{size.label}</dt>
          <dd>{card.part.socks.at(size).with_commas()}</dd>
        </div>
      }
    </dl>
    if state.lineup.waits_until(card) is some(day) {
      <small class="wait">"Waiting, starts {words.day(day)}"</small>
    }
    <div class="booking">
      <BathNote card={card}/>
      if not state.factory.is_dyed(card.part) {
        <button
          class="ghost icon small"
          aria-label="Rebook {words.lot(card.id)}"
          data-tip="Book another bath"
          on.click={dialogs.open(:rebook(card))}
        >
          <Icon name={icons.calendar_sync}/>
        </button>
      }
    </div>
    <footer>
      <button
        class="small ghost"
        aria-label="History of {words.lot(card.id)}"
        on.click={dialogs.open(:lot(card.id.lot))}
      >
        "History"
      </button>
      if card.part.stage != :finished {
        <button class="small" aria-label="Count {words.lot(card.id)}" on.click={move_onward(card)}>
          "Count"<Icon name={icons.arrow_right}/>
        </button>
      }
    </footer>
  </article>
}

// Socks that missed their bath need another before they can go to the dyehouse.
pub fn move_onward(card: Card) {
  needs_bath = card.part.stage == :toe_closing and state.factory.has_missed_bath(card.part)
  dialogs.open(if needs_bath { :rebook(card) } else { :count(card) })
}

view BathNote(card: Card) {
  bath = state.factory.baths.get(card.part.bath) else return
  name = words.bath(card.part.bath)

  match standing.timing(state.factory, state.lineup, card) {
    :dyed => <small class="timing">"Dyed in {name}"</small>
    :waiting if bath.day < calendar.today => <small class="timing warning">
      "{name} was due {words.day(bath.day)}"
    </small>
    :waiting | :on_time(_) => <small class="timing">"{name} on {words.day(bath.day)}"</small>
    :behind(days) => <small class="timing danger">"{words.days(days)} late for {name}"</small>
    :missed => <small class="timing danger">"Missed {name}"</small>
  }
}
