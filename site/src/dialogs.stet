// Which dialog is open. There's never more than one.
import ./rules/factory { Card }
import ./rules/lots { Count }
import ./rules/standing { Standing }

pub type Open =
  | count(Card)
  | correct(lot: Int, count: Count)
  | rebook(Card)
  | restore
  | move_bath(Size)
  | lot(number: Int)
  | plan(Standing)
  | new_order
  | order(Standing)
  | edit_order(Standing)

pub var current: Open? = none

pub fn open(dialog: Open) { @current = dialog }

pub fn close() { @current = none }
