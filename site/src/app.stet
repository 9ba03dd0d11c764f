import widgets/dialog
import widgets/toasts
import widgets/tooltips
import ./state
import ./views/floor { Floor }
import ./views/open_dialog { OpenDialog }
import ./views/orders { Orders }
import ./views/sock { Sock }
import ./views/words

view Page() {
  <div>
    <header class="masthead">
      <div class="logo"><Sock shade={:blue}/><Sock shade={:yellow}/></div>
      <hgroup>
        <h1>"Sock Lot Shortfall Board"</h1>
        <p class="today">{words.day(state.today, "%A %-d %B %Y")}</p>
      </hgroup>
    </header>
    <main>
      <Orders/>
      <Floor/>
    </main>
    <OpenDialog/>
    <dialog.ConfirmDialog/>
    <tooltips.Tooltips/>
    <toasts.ToastList/>
  </div>
}
