part of changes

// No change gives a board a day or a lot number that would keep it from being read again.
pub fn stays_in_range(before: Factory, change: Change, today: Day) -> Bool {
  claim if before.is_in_range() and is_a_date(today) and change.has_real_dates() { result }

  after = change.applied_to(before, today) catch _ { return true }
  after.is_in_range()
}

spec fn Change.has_real_dates(self) -> Bool {
  match self {
    :add_order(order) | :change_order(_, order) => is_a_date(order.due)
    :rebook(_, :new_bath(day)) | :move_bath(_, day) => is_a_date(day)
    :start_lot(_, _, way) => is_a_date(way.dyed_on)
    :replace(other) => other.is_in_range()
    else => true
  }
}
