part of changes

// No change passes dyed socks off as another colour.
pub fn dyed_socks_keep_their_colour(before: Factory, change: Change, today: Day) -> Bool {
  claim if change is not :replace(_) { result }

  after = change.applied_to(before, today) catch _ { return true }
  before.lots
    .filter(lot => lot.parts.any(part => part.socks.total() > 0 and before.is_dyed(part)))
    .all(lot => after.orders[lot.order].shade == before.orders[lot.order].shade)
}

pub fn a_bath_that_has_run_keeps_its_colour(
  before: Factory,
  change: Change,
  bath: Size,
  today: Day,
) -> Bool {
  claim if change is not :replace(_) and before.has_run(bath) { result }

  after = change.applied_to(before, today) catch _ { return true }
  after.baths.get(bath)?.shade == before.baths.get(bath)?.shade
}

// Editing one order never changes another that has lots, or the baths that they're on.
pub fn other_orders_keep_their_colour(before: Factory, id: Size, order: Order, today: Day) -> Bool {
  claim result

  after = Change.change_order(id, order).applied_to(before, today) catch _ { return true }
  before.lots
    .filter(lot => lot.order != id)
    .all(
      lot => after.orders[lot.order] == before.orders[lot.order]
        and lot.parts.all(part => after.baths[part.bath] == before.baths[part.bath])
    )
}
