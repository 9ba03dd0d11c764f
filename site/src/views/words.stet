// How the page names things.
import time
import zone
import ../calendar
import ../rules/catch_up { Race }
import ../rules/factory { Card, Factory, PartId }
import ../rules/losses { Share }
import ../rules/standing { Delay }
import ../rules/workdays { Day }
import ../state

pub fn day(number: Day) -> Text {
  formatted(number, if is_this_year(number) { "%a %-d %b" } else { "%a %-d %b %Y" })
}

pub fn is_this_year(number: Day) -> Bool {
  formatted(number, "%Y") == formatted(calendar.today, "%Y")
}

// A huge lot at a very slow pace would finish after the calendar ends.
pub fn formatted(number: Day, pattern: Str) -> Text {
  date = time.Date.from_day_number(time.DayNumber.of(number) else return "far off")
  zone.format(pattern, date.start_of_day())
}

pub fn bath(id: Size) -> Text { "Bath {id + 1}" }

// Socks that were left behind by lot 104 become lot 104/2.
pub fn lot(id: PartId) -> Text {
  if id.part == 0 { "Lot {id.lot}" } else { "Lot {id.lot}/{id.part + 1}" }
}

pub fn lots(cards: [Card]) -> Text { cards.map(card => lot(card.id)).join(", ") }

pub fn socks(count: Int) -> Text { count.with_noun("sock", "socks") }

pub fn pairs(count: Int) -> Text { count.with_noun("pair", "pairs") }

pub fn percent(share: Share) -> Text { "{(100.0 * F64(share) / F64(losses.whole)).to_fixed(1)}%" }

pub fn days(count: Int) -> Text { count.with_noun("day", "days") }

// This goes wherever the losses are shown.
pub const unsettled_counts =
  "A count that leaves socks behind stays out of these rates until they've all been counted out of "
    + "that stage too. Its rejects leave its own order's forecast at once."

// Says whether a new lot would catch their order's bath.
pub fn race(outcome: Race) -> Text {
  match outcome {
    :in_time(id, 0) => "They'd catch {bath(id)} with no time to spare."
    :in_time(id, spare) => "They'd catch {bath(id)} with {days(spare)} to spare."
    :too_late(id, late) => "They'd miss {bath(id)} by {days(late)}."
    :already_run(id) => "{bath(id)} has run, so they'd need another."
    :no_bath => "The order has no dye bath yet."
  }
}

pub fn makes_late(factory: Factory, orders: [Size]) -> Text {
  "This makes lots late for {orders.map(id => factory.orders[id].customer).join(", ")}."
}

pub fn delays(late: [Delay]) -> Text {
  late.map(it => "{lot(it.card)} would be {days(it.days)} late for {bath(it.bath)}.").join(" ")
}
