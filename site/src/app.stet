import widgets/dialog
import widgets/shortcuts { Command }
import widgets/tabs
import widgets/toasts
import widgets/tooltips
import ./calendar { Calendar, ComputerCalendar }
import ./state
import ./unreadable
import ./views/baths { Baths }
import ./views/floor { Floor }
import ./views/loss_table { LossTable }
import ./views/open_dialog { OpenDialog }
import ./views/orders { Orders }
import ./views/pace_form { PaceForm }
import ./views/sock { Sock }
import ./views/sock_count
import ./views/toolbar { Toolbar }
import ./views/warehouse { Warehouse }
import ./views/words

with Calendar = ComputerCalendar {}

// The page only saves a change from rules/changes.stet, or a board that Undo or Redo goes back to.
claim never uses Storage.set except [state.save, state.return_to]

// Nothing that was entered is thrown away unless the planner has said yes.
claim before state.save(change, _, _) {
  change is not :replace(_) | :take_back(_) | :remove_lot(_) or dialog.confirm returned true
}

// Unreadable text is only deleted to make room after a yes to that very question.
claim before unreadable.delete_and_save(_) { unreadable.may_delete returned true }

// A change is given a date that the computer gave for it, and not one that the page had kept.
claim before state.save(_, _, day) { ComputerCalendar.today returned day }

table Screen | label: Str {
  board      | "Board"
  baths      | "Dye baths"
  losses     | "Losses & pace"
  count      | "Sock count"
}

type Shortcut = undo | redo

const commands: List<Command<Shortcut>> = [
  Command { id: Shortcut.undo, label: "Undo", keys: "mod+z" },
  Command { id: Shortcut.redo, label: "Redo", keys: "mod+shift+z" },
]

view Page() {
  var screen = Screen.board
  var listener = shortcuts.Listener()

  fn press(key: KeyEvent) {
    shortcut = @listener.press(key, commands) else return
    match shortcut {
      :undo => state.step_back()
      :redo => state.step_forward()
    }
  }

  <div on.keydown={press(event)}>
    <header class="masthead">
      <div class="logo"><Sock shade={:blue}/><Sock shade={:yellow}/></div>
      <hgroup>
        <h1>"Sock Lot Shortfall Board"</h1>
        <p class="today">{words.formatted(calendar.today, "%A %-d %B %Y")}</p>
      </hgroup>
      if state.factory.is_sample {
        <p class="sample">
          "This is a sample factory. "
          <button class="link" on.click={toolbar.start_empty()}>"Start your own"</button>
        </p>
      }
      <Toolbar/>
    </header>
    <main>
      if state.save_status is :unreadable(has_failed) {
        <p class="alert danger" role="alert">
          if has_failed {
            "The saved board couldn't be read, and hasn't been saved over."
          } else {
            "The saved board couldn't be read, so this is the sample. Restore a backup if you have one."
          }
        </p>
      }
      if state.save_status is :failed | :unreadable(true) {
        <p class="alert danger" role="alert">
          "This browser's storage is full or blocked, so your latest changes aren't saved. "
          "Download a backup before you close or reload the page."
        </p>
      }
      <tabs.Tabs
        id="screens"
        aria-label="Screens"
        items={Screen.all}
        selected={@screen}
        on.select={@screen = value}
      >
        view label(tab) { {tab.label} }
      </tabs.Tabs>
      <tabs.Panel id="screens" class="screen">
        match @screen {
          :board => {
            <Orders/>
            <Floor/>
          }
          :baths => <Baths/>
          :count => {
            <sock_count.Totals/>
            <Warehouse/>
            <sock_count.LotTable/>
          }
          :losses => {
            <LossTable/>
            <PaceForm key={state.factory.pace} saved={state.factory.pace}/>
          }
        }
      </tabs.Panel>
    </main>
    <OpenDialog/>
    <dialog.ConfirmDialog/>
    <tooltips.Tooltips/>
    <toasts.ToastList/>
  </div>
}
