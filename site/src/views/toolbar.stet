// Undo and redo, and what can be done with the board as a whole.
import browser
import icons { Icon }
import uploads
import widgets/dialog
import widgets/menus
import ../calendar
import ../dialogs
import ../questions { Question }
import ../rules/factory { Factory }
import ../rules/sample
import ../state
import ../unreadable
import ./words

pub view Toolbar() {
  <div class="toolbar">
    <button
      class="tool ghost icon"
      aria-label="Undo"
      data-tip="Undo"
      disabled={not state.can_undo}
      on.click={state.step_back()}
    >
      <Icon name={icons.undo_2}/>
    </button>
    <button
      class="tool ghost icon"
      aria-label="Redo"
      data-tip="Redo"
      disabled={not state.can_redo}
      on.click={state.step_forward()}
    >
      <Icon name={icons.redo_2}/>
    </button>
    <menus.Menu class="tool ghost icon" aria-label="More">
      view label() { <Icon name={icons.ellipsis}/> }
      <menus.MenuItem on.click={download(state.backup(), "sock-board")}>
        "Download a backup"
      </menus.MenuItem>
      if unreadable.can_download {
        <menus.MenuItem
          on.click={for it in unreadable.boards() { download(it.text, "unreadable-sock-board") }}
        >
          "Download the unreadable board"
        </menus.MenuItem>
      }
      <menus.MenuItem on.click={dialogs.open(:restore)}>"Restore a backup"</menus.MenuItem>
      <menus.MenuItem on.click={start_empty()}>"Start an empty board"</menus.MenuItem>
      // The sample stands in for an unreadable board, and the store won't save it over that.
      if state.save_status is not :unreadable(_) {
        <menus.MenuItem
          on.click={replace_board(sample.build(calendar.update_today()), "the sample")}
        >
          "Load the sample"
        </menus.MenuItem>
      }
    </menus.Menu>
  </div>
}

pub view RestoreDialog() {
  var is_file_refused = false

  action restore(file: File) {
    skip if running

    backup = (await Files.read_text(file)).map(text => Factory.from_saved(text)) else none
    @is_file_refused = backup is none
    replace_board(backup else return, "the backup")
    dialogs.close()
  }

  <dialog.Dialog aria-label="Restore" on.close={dialogs.close()}>
    <div class="stack">
      <h2>"Restore a backup"</h2>
      <uploads.DropZone class="empty" on.files={for file in value { restore(file) }}>
        "Drop a backup here, or"
        <uploads.FileButton
          accept=".json"
          multiple={false}
          on.files={for file in value { restore(file) }}
        >
          "Choose a file"
        </uploads.FileButton>
      </uploads.DropZone>
      if @is_file_refused {
        <p class="alert danger" role="alert">
          "That isn't a backup of this board, or its socks don't add up."
        </p>
      }
      <footer class="row"><button class="end" on.click={dialogs.close()}>"Cancel"</button></footer>
    </div>
  </dialog.Dialog>
}

pub fn start_empty() { replace_board(Factory(), "an empty one") }

fn replace_board(replacement: Factory, name: Str) {
  detail = "All of its orders, lots and counts will go."
  question = Question {
    title: "Replace this board with {name}?",
    detail,
    accept: "Replace it",
    holds: if replacement.is_sample { :today_only } else { :any_day },
  }

  state.make(:replace(replacement), "Replaced the board with {name}.", question: question)
}

fn download(text: Str, name: Str) {
  Files.download(File([text], "{name}-{words.formatted(calendar.update_today(), "%F")}.json"))
}
