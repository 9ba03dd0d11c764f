// Asks the planner whether a change should be made. A question can be left open for any time.
import widgets/dialog
import widgets/toasts
import ./calendar
import ./rules/workdays { Day }
import ./state

// A yes only holds for the day of the question if that, or its change, was worked out from the day.
pub type Holds = today_only | any_day

pub data Question { title: Text, detail: Text, accept: Text, holds: Holds }

// Returns the day to make the change on. It's none if the planner said no, or if their yes no
// longer holds, which they're then told.
pub fn Question.ask(self) -> Day? {
  (board, was_unreadable, asked_on) = (copy state.factory, is_unreadable(), calendar.today)
  warning = if was_unreadable {
    " The saved board that couldn't be read will be replaced."
  } else {
    ""
  }

  is_sure =
    await dialog.confirm(@title, detail: @detail + warning, accept: @accept, is_destructive: true)
  if not is_sure { return none }
  if state.factory != board or is_unreadable() != was_unreadable {
    toasts.show("The board changed in another tab, so nothing was done.", kind: :warning)
    return none
  }

  day = calendar.update_today()
  if @holds == :today_only and day != asked_on {
    toasts.show("The day has changed since you were asked, so nothing was done.", kind: :warning)
    return none
  }

  day
}

fn is_unreadable() -> Bool { state.save_status is :unreadable(_) }
