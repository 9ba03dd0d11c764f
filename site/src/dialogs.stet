// Which dialog is open. There's never more than one.
import ./rules/factory { Card }
import ./rules/lots { Count }
import ./rules/standing { Standing }
import ./rules/workdays { Day }
import ./state

pub type Open =
  | count(Card)
  | correct(lot: Int, count: Count)
  | rebook(Card)
  | restore
  | move_bath(Size)
  | lot(number: Int)
  | plan(Standing)
  | new_order
  | order(Standing)
  | edit_order(Standing)

pub var current: Open? = none

// The day that the dialog was opened, or last had something entered in it. What it would show on a
// later day may not have been seen.
pub var seen_on: Day = 0

pub fn open(dialog: Open) {
  mark_seen()
  @current = dialog
}

pub fn mark_seen() { @seen_on = state.check_the_date() }

pub fn close() { @current = none }
