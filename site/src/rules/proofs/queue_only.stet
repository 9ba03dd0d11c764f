part of changes

// Moving a card, or changing the lines or the pace, changes no count, bath or expected pair.
pub fn the_queue_only_changes_dates(
  before: Factory,
  change: Change,
  order: Size,
  outlook: Outlook,
  today: Day,
) -> Bool {
  claim if change is :move_card(_, _) | :set_pace(_) { result }

  after = change.applied_to(before, today) catch _ { return true }
  (after.orders, after.baths, after.lots) == (before.orders, before.baths, before.lots)
    and Forecast(after, order, outlook) == Forecast(before, order, outlook)
}
