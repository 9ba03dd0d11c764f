// The reasons that a change can be refused, and what the planner is told.
import ./sizes { SockSize }

pub type Refusal =
  | not_found
  | unnamed
  | no_socks
  | out_of_lot_numbers
  | nothing_counted
  | too_many(SockSize)
  | too_many_rejects(SockSize)
  | ran_without_them
  | already_finished
  | already_counted
  | already_dyed
  | already_knitted
  | colour_is_dyed(bath: Size)
  | shared_bath(bath: Size, lot: Int, customer: Text)
  | dyed_since
  | missed_by(lot: Int)
  | booked_apart
  | bath_has_run
  | bath_day_gone
  | wrong_shade
  | day_has_gone
  | weekend

// Taking back is for a count that never happened, so its question and its refusals end with this.
pub const or_correct_it = "If only its numbers are wrong, correct the count instead."

pub fn Refusal.explanation(self) -> Text {
  match self {
    :not_found => "That's no longer on the board."
    :unnamed => "Name the customer and the style."
    :no_socks => "Enter a number for at least one size."
    :out_of_lot_numbers =>
      "This board has run out of lot numbers. Restore another backup, or start an empty board."
    :nothing_counted => "Count at least one sock."
    :too_many(size) => "That's more socks than there are in size {size.label}."
    :too_many_rejects(size) => "That's more rejects than were counted in size {size.label}."
    :ran_without_them =>
      "This count sent no socks to the dyehouse, and its bath has run without them. "
        + "Good socks would be shown as dyed in it, so it can't gain any."
    :already_finished => "These socks are already finished."
    :already_counted => "This lot has been counted, so it can't be removed."
    :already_dyed => "These socks have been dyed, so their bath can't change."
    :already_knitted => "The style can't change once knitting has begun."
    :colour_is_dyed(bath) =>
      "This order has had socks dyed in Bath {bath + 1}, so its colour can't change."
    :shared_bath(bath, lot, customer) =>
      "Bath {bath + 1} is shared with lot {lot}, for {customer}, so it can't change colour. "
        + "Rebook this order's socks from it onto a new bath first."
    :dyed_since =>
      "These socks have been dyed since the last count, so it can't be taken back. {or_correct_it}"
    :missed_by(lot) =>
      "Lot {lot} missed this lot's bath. Book it another before taking back the last count. "
        + or_correct_it
    :booked_apart =>
      "The last count's two cards have different baths. Book them on one before taking it back. "
        + or_correct_it
    :bath_has_run => "That dye bath has already run. Book another."
    :bath_day_gone => "That dye bath's day has gone. Change its day, or book another."
    :wrong_shade => "That dye bath is for another colour."
    :day_has_gone => "That day has gone. Choose today or later."
    :weekend => "The dyehouse is closed at the weekend."
  }
}
