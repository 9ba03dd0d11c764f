import widgets/dialog
import widgets/tabs
import widgets/toasts
import widgets/tooltips
import ./state
import ./views/baths { Baths }
import ./views/floor { Floor }
import ./views/loss_table { LossTable }
import ./views/open_dialog { OpenDialog }
import ./views/orders { Orders }
import ./views/pace_form { PaceForm }
import ./views/sock { Sock }
import ./views/sock_count
import ./views/warehouse { Warehouse }
import ./views/words

table Screen | label: Str {
  board      | "Board"
  baths      | "Dye baths"
  losses     | "Losses & pace"
  count      | "Sock count"
}

view Page() {
  var screen = Screen.board

  <div>
    <header class="masthead">
      <div class="logo"><Sock shade={:blue}/><Sock shade={:yellow}/></div>
      <hgroup>
        <h1>"Sock Lot Shortfall Board"</h1>
        <p class="today">{words.day(state.today, "%A %-d %B %Y")}</p>
      </hgroup>
    </header>
    <main>
      <tabs.Tabs
        id="screens"
        aria-label="Screens"
        items={Screen.all}
        selected={@screen}
        on.select={@screen = value}
      >
        view label(tab) { {tab.label} }
      </tabs.Tabs>
      <tabs.Panel id="screens" class="screen">
        match @screen {
          :board => {
            <Orders/>
            <Floor/>
          }
          :baths => <Baths/>
          :count => {
            <sock_count.Totals/>
            <Warehouse/>
            <sock_count.LotTable/>
          }
          :losses => {
            <LossTable/>
            <PaceForm key={state.factory.pace} saved={state.factory.pace}/>
          }
        }
      </tabs.Panel>
    </main>
    <OpenDialog/>
    <dialog.ConfirmDialog/>
    <tooltips.Tooltips/>
    <toasts.ToastList/>
  </div>
}
