// The pieces that every dialog has.
import ../calendar
import ../dialogs
import ../questions { Question }
import ../rules/changes { Change }
import ../rules/factory { Factory, Order, PartId }
import ../state
import ./sock { Sock }
import ./words

pub view Heading(title: Str, order: Order, is_dyed: Bool = true) {
  <header class="dialog-heading">
    <Sock shade={order.shade} is_dyed={is_dyed} height={46}/>
    <div>
      <h2>{title}</h2>
      <small>"{order.style} in {order.shade.label}, for {order.customer}"</small>
    </div>
  </header>
}

// This is for a form that would leave the board as `after`.
pub view LateBathWarning(id: PartId, after: Factory) {
  if state.factory.bath_entered_late(after, id, calendar.today) is some(bath) {
    <p class="alert warning" role="status">{words.late_for_bath(bath)}</p>
  }
}

// Saves a card's count or its correction, but asks first if that warning is too new to have been
// seen.
pub fn save_count(id: PartId, change: Change, news: Str) {
  today = calendar.update_today()
  if state.try_out(change) is :allowed(after)
      and state.factory.bath_entered_late(after, id, today) is some(bath)
      and not state.factory.has_day_gone(bath, dialogs.seen_on) {
    return state.make(change, news, question: Question {
      title: "Put {words.lot(id)} in the dyehouse?",
      detail: words.late_for_bath(bath),
      accept: "Put it in",
      holds: :any_day,
    })
  }

  state.make(change, news)
}

// The form can't be sent while it has a problem.
pub view Buttons(accept: Str, problem: Str?) {
  if problem is some(message) {
    <p class="alert danger" role="alert">{message}</p>
  }
  <footer>
    <button type="button" on.click={dialogs.close()}>"Cancel"</button>
    <button class="primary" disabled={problem is not none}>{accept}</button>
  </footer>
}
