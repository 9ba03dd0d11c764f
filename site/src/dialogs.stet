// Which dialog is open. There's never more than one.
import widgets/toasts
import ./calendar
import ./rules/factory { Card }
import ./rules/lots { Count }
import ./rules/standing { Standing }
import ./state

pub type Open =
  | count(Card)
  | correct(lot: Int, count: Count)
  | rebook(Card)
  | restore
  | move_bath(Size)
  | lot(number: Int)
  | plan(Standing)
  | new_order
  | order(Standing)
  | edit_order(Standing)

pub var current: Open? = none

pub fn open(dialog: Open) {
  calendar.update_today()
  @current = dialog
}

pub fn close() { @current = none }

// This is for when another tab has changed the board.
pub fn close_if_outdated() {
  if is_up_to_date(@current else return) { return }
  close()
  toasts.show(
    "Another tab changed what you had open, so it was closed without saving.",
    kind: :warning,
  )
}

// Whether what a dialog was opened with is still on the board. It reads all else as that changes.
fn is_up_to_date(dialog: Open) -> Bool {
  match dialog {
    :new_order | :restore => true
    :count(card) | :rebook(card) => state.factory.cards().has(card)
    :correct(number, count) => state.factory.lot(number)?.counts.last() == count
    :move_bath(bath) => state.factory.open_baths().has(bath)
    :lot(number) => state.factory.lot(number) is not none
    :plan(shown) | :order(shown) => state.standings.has(shown)
    :edit_order(shown) => state.factory.orders.get(shown.id) == shown.order
  }
}
