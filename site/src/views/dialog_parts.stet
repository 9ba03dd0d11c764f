// The pieces that every dialog has.
import ../dialogs
import ../rules/factory { Order }
import ./sock { Sock }

pub view Heading(title: Str, order: Order, is_dyed: Bool = true) {
  <header class="dialog-heading">
    <Sock shade={order.shade} is_dyed={is_dyed} height={46}/>
    <div>
      <h2>{title}</h2>
      <small>"{order.style} in {order.shade.label}, for {order.customer}"</small>
    </div>
  </header>
}

// The form can't be sent while it has a problem.
pub view Buttons(accept: Str, problem: Str?) {
  if problem is some(message) {
    <p class="alert danger" role="alert">{message}</p>
  }
  <footer>
    <button type="button" on.click={dialogs.close()}>"Cancel"</button>
    <button class="primary" disabled={problem is not none}>{accept}</button>
  </footer>
}
