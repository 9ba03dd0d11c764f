// The board, which is saved in the browser, with Undo and Redo.
import json
import storage
import extra/undo
import widgets/toasts
import ./calendar { Calendar }
import ./dialogs
import ./questions { Question }
import ./rules/changes { Change }
import ./rules/factory { Factory }
import ./rules/lineup { Lineup }
import ./rules/losses { Outlook }
import ./rules/refusals { Refusal }
import ./rules/sample
import ./rules/standing
import ./rules/workdays { Day }
import ./unreadable

pub const board_key = "factory"

// This is a var so that the sample's dates don't move along with today's.
var first_sample = sample.build(Calendar.today())

live store = storage.slot(
  board_key,
  @first_sample,
  from_text: Factory.from_saved,
  area: :unsent,
  shows_notice: false,
  on.outside_change: follow_other_tab(),
)

var history = undo.History<Factory>.new(max_steps: 50)

pub live factory = @store.value

// Whether the storage has the board that's showing. While it has text that can't be read, the page
// shows the sample, or else the changes that it has failed to save over that text.
pub type SaveStatus = saved | failed | unreadable(has_failed: Bool)

pub live save_status: SaveStatus = if @store.is_unreadable {
  :unreadable(@store.has_failed)
} else if @store.has_failed {
  :failed
} else {
  :saved
}

pub live can_undo = @history.can_undo() and not @store.is_unreadable
pub live can_redo = @history.can_redo() and not @store.is_unreadable

pub live lineup = Lineup(@factory, calendar.today)
pub live schedule = @lineup.schedule

pub var outlook = Outlook.usual

// The open orders, from the one that's due first.
pub live standings = standing.of_open_orders(@factory, @outlook, calendar.today)

pub fn plan_for(chosen: Outlook) { @outlook = chosen }

// Makes a change and saves it, and tells the planner what happened. If there's a question, that's
// asked first.
pub fn make(change: Change, news: Str, question: Question? = none) {
  if question is some(asked) { return make_if_sure(change, news, asked) }

  day = calendar.update_today()
  if @save_status is :unreadable(has_failed) {
    return make_if_sure(change, news, unreadable.save_over_question(has_failed))
  }

  save(change, news, day)
}

action make_if_sure(change: Change, news: Text, question: Question) {
  skip if running

  if await question.ask() is some(day) { save(change, news, day) }
}

fn save(change: Change, news: Str, day: Day) {
  before = @store.change(saved => {
    after = change.applied_to(saved, day)
    replace(edit saved, after)
  }) catch refusal {
    return toasts.show(refusal.explanation(), kind: :error)
  }

  @history.record(before)
  dialogs.close()

  // The store doesn't even try to save over unreadable text if the board that's showing stays the
  // same, so it's not enough that it hasn't failed.
  if @save_status == :saved {
    toasts.show(news, kind: :success)
  } else {
    recover_from_failed_save(news)
  }
}

action recover_from_failed_save(news: Text) {
  skip if running

  await unreadable.make_room()
  if @save_status == :saved {
    toasts.show(news, kind: :success)
  } else {
    toasts.show("That's on the board, but it couldn't be saved.", kind: :warning)
  }
}

// Saves the board that's showing, unless another tab has saved one meanwhile.
pub fn retry_save() {
  @store.change(_ => {})
}

// Saves the board that's showing, whatever the storage has.
pub fn overwrite_saved() { @store.set(@factory) }

// While the saved board can't be read, it's the one to keep, and not the sample that's showing.
// But changes that couldn't be saved come first, since a reload would lose them.
pub fn backup() -> Text {
  if @save_status == :unreadable(false) and Storage.get(:unsent, board_key) is some(text) {
    return text
  }

  json.encode(@factory)
}

pub type Trial = allowed(Factory) | refused(Refusal)

// Finds out what a change would do, without making it.
pub fn try_out(change: Change) -> Trial {
  :allowed(change.applied_to(@factory, calendar.today) catch refusal { return :refused(refusal) })
}

pub fn Trial.problem(self) -> Text? {
  if self is :refused(refusal) { refusal.explanation() } else { none }
}

pub fn step_back() {
  var board = copy @factory
  if @can_undo and @history.undo(edit board) { return_to(board, "Undone.") }
}

pub fn step_forward() {
  var board = copy @factory
  if @can_redo and @history.redo(edit board) { return_to(board, "Redone.") }
}

fn return_to(board: Factory, news: Str) {
  @store.set(board)
  dialogs.close()
  if @store.has_failed { recover_from_failed_save(news) } else { toasts.show(news, duration: 2s) }
}

// After another tab's change, Undo would erase that work, and an open dialog may be out of date.
fn follow_other_tab() {
  @history.clear()
  dialogs.close_if_outdated()
}
