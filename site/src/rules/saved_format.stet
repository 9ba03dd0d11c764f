// How a board is saved, and what's refused when a saved board or a backup is read.
part of factory

pub Factory is Json

// Only a backup that was edited has a day or a lot number near this, and sums on those below it
// can't overflow.
const largest_saved_number = 1_000_000_000

// Earlier versions went on numbering lots past that, and what they saved still has to open.
const largest_saved_next_lot = 2 * largest_saved_number

// Every version of the page has saved these. Left to their defaults, any JSON object would be read
// as an empty board.
const saved_members: List<Text> = ["orders", "baths", "lots", "pace", "is_sample", "next_lot"]

// Reads a saved board or a backup. Decoding it tests the claims of Factory and Lot.
pub fn Factory.from_saved(text: Str) -> Factory? {
  document = json.parse(text) catch _ { return none }
  if not saved_members.all(name => document.at(name).has_value()) { return none }
  saved = try json.try_decode<Factory>(text)
  if saved.lots.any(lot => lot.has_redyed_part()) { return none }
  if saved.is_in_range() { saved } else { none }
}

// Whether its days and its lot numbers are ones that a saved board may have.
pub fn Factory.is_in_range(self) -> Bool {
  @orders.all(order => can_save(order.due))
    and @baths.all(bath => can_save(bath.day))
    and @lots.all(lot => lot.parts.all(part => can_save(part.since)))
    and @lots.all(lot => lot.counts.all(count => can_save(count.before.since)))
    and @queue.is_in_range()
    and -largest_saved_number <= @next_lot <= largest_saved_next_lot
}

pub fn can_save(day: Day) -> Bool { -largest_saved_number <= day <= largest_saved_number }

// This allows for over a million years either way, which is more than a clock or a date field
// gives.
pub spec fn is_a_date(day: Day) -> Bool { -500_000_000 <= day <= 500_000_000 }
