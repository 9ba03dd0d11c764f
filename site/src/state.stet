// The board, which is saved in the browser, with Undo and Redo.
import json
import storage
import extra/undo
import widgets/dialog
import widgets/toasts
import ./calendar { Calendar }
import ./dialogs
import ./rules/changes { Change }
import ./rules/factory { Factory }
import ./rules/lineup { Lineup }
import ./rules/losses { Outlook }
import ./rules/refusals { Refusal }
import ./rules/sample
import ./rules/standing
import ./rules/workdays { Day }
import ./unread { Unread }

// This is a var so that the sample's dates don't move along with today's.
var first_sample = sample.build(Calendar.today())

live store = storage.slot(
  unread.board_key,
  @first_sample,
  from_text: Factory.from_saved,
  area: :unsent,
  shows_notice: false,
  on.outside_change: follow_other_tab(),
)

// A board that couldn't be read is kept here once it has been saved over.
live unread_store = storage.slot<Text>(unread.kept_key, "", from_text: verbatim, area: :unsent)

fn verbatim(text: Str) -> Text? { text }

var history = undo.History<Factory>.new(max_steps: 50)

pub live factory = @store.value
pub live is_unreadable = @store.is_unreadable
pub live has_unread_board = @is_unreadable or @unread_store.found is not none
pub live is_unsaved = @store.has_failed

// The store doesn't even try to save over unreadable text if the board that's showing stays the
// same.
live has_missed_a_save = @is_unsaved or @is_unreadable

pub live can_undo = @history.can_undo() and not @is_unreadable
pub live can_redo = @history.can_redo() and not @is_unreadable

pub live lineup = Lineup(@factory, calendar.today)
pub live schedule = @lineup.schedule

pub var outlook = Outlook.usual

// The open orders, from the one that's due first.
pub live standings = standing.of_open_orders(@factory, @outlook, calendar.today)

pub fn plan_for(chosen: Outlook) { @outlook = chosen }

// Makes a change and saves it, and tells the planner what happened.
pub fn make(change: Change, news: Str) {
  day = calendar.update_today()
  if not @is_unreadable { return save(change, news, day) }

  detail = if @is_unsaved {
    "This board has yet to be saved."
  } else {
    "This change is to the sample."
  }

  make_if_sure(change, news, Question {
    title: "Save over your board?",
    detail,
    accept: "Save over it",
    is_for_today: true,
  })
}

fn save(change: Change, news: Str, day: Day) {
  before = @store.change(saved => {
    after = change.applied_to(saved, day)
    replace(edit saved, after)
  }) catch refusal {
    return toasts.show(refusal.explanation(), kind: :error)
  }

  @history.record(before)
  dialogs.close()
  if @has_missed_a_save { make_room(news) } else { toasts.show(news, kind: :success) }
}

// After a save has failed, tries it again if an unreadable board was in the way.
action make_room(news: Text) {
  skip if running

  if @is_unreadable and unread.set_aside(json.encode(@factory)) { @store.set(@factory) }

  in_the_way = unread_boards()
  if @has_missed_a_save
      and not in_the_way.is_empty()
      and unread.fits_alone(json.encode(@factory))
      and await may_delete()
      and unread_boards() == in_the_way {
    save_in_place_of(in_the_way)
  }

  if @has_missed_a_save {
    toasts.show("That's on the board, but it couldn't be saved.", kind: :warning)
  } else {
    toasts.show(news, kind: :success)
  }
}

pub fn unread_boards() -> List<Unread> {
  var found = unread.kept()
  if @is_unreadable and unread.in_place() is some(latest) { found.push(latest) }
  found
}

fn may_delete() -> Bool {
  await dialog.confirm(
    "Delete the unreadable board?",
    detail: "There's no room to save this board beside the one that couldn't be read. "
      + "To keep a copy, cancel and choose “Download the unreadable board” in the ⋯ menu. "
      + "You'll be asked again at your next change.",
    accept: "Delete it",
    is_destructive: true,
  )
}

// Any of these that turn out not to be in the way are kept after all.
fn save_in_place_of(old_boards: [Unread]) {
  unread.delete(old_boards, json.encode(@factory))

  // `change` won't save over another tab's work, and would take what was just written for that.
  if old_boards.any(it => it.key == unread.board_key) {
    @store.set(@factory)
  } else {
    @store.change(_ => {})
  }

  for it in old_boards {
    if @has_missed_a_save { it.put_back() } else { it.keep_if_it_fits() }
  }
}

// `is_for_today` means that the question, or its change, was worked out from today's date.
pub data Question { title: Text, detail: Text, accept: Text, is_for_today: Bool = false }

pub action make_if_sure(change: Change, news: Text, question: Question) {
  skip if running

  (seen, was_unreadable, asked_on) = (copy @factory, @is_unreadable, calendar.today)
  warning = if was_unreadable {
    " The saved board that couldn't be read will be replaced."
  } else {
    ""
  }

  is_sure = await dialog.confirm(
    question.title,
    detail: question.detail + warning,
    accept: question.accept,
    is_destructive: true,
  )
  if not is_sure { return }
  if @factory != seen or @is_unreadable != was_unreadable {
    return toasts.show("The board changed in another tab, so nothing was done.", kind: :warning)
  }

  day = calendar.update_today()
  if question.is_for_today and day != asked_on {
    return toasts.show(
      "The day has changed since you were asked, so nothing was done.",
      kind: :warning,
    )
  }

  save(change, news, day)
}

// While the saved board can't be read, it's the one to keep, and not the sample that's showing.
// But changes that couldn't be saved come first, since a reload would lose them.
pub fn backup() -> Text {
  if @is_unreadable and not @is_unsaved and Storage.get(:unsent, unread.board_key) is some(text) {
    return text
  }

  json.encode(@factory)
}

pub type Trial = allowed(Factory) | refused(Refusal)

// Finds out what a change would do, without making it.
pub fn try_out(change: Change) -> Trial {
  :allowed(change.applied_to(@factory, calendar.today) catch refusal { return :refused(refusal) })
}

pub fn Trial.problem(self) -> Text? {
  if self is :refused(refusal) { refusal.explanation() } else { none }
}

pub fn step_back() {
  var board = copy @factory
  if @can_undo and @history.undo(edit board) { return_to(board, "Undone.") }
}

pub fn step_forward() {
  var board = copy @factory
  if @can_redo and @history.redo(edit board) { return_to(board, "Redone.") }
}

fn return_to(board: Factory, news: Str) {
  @store.set(board)
  dialogs.close()
  if @is_unsaved { make_room(news) } else { toasts.show(news, duration: 2s) }
}

// After another tab's change, Undo would erase that work, and an open dialog may be out of date.
fn follow_other_tab() {
  @history.clear()
  dialogs.close_if_outdated()
}
