// How the page names things.
import zone
import ../rules/factory { PartId }
import ../rules/workdays { Day }

const ms_a_day = 86_400_000

pub fn day(number: Day, pattern: Str = "%a %-d %b") -> Text {
  zone.format(
    pattern,
    Moment.checked_from_ms(number * ms_a_day) else panic("the day is beyond the calendar"),
  )
}

pub fn bath(id: Size) -> Text { "Bath {id + 1}" }

// Socks that were left behind by lot 104 become lot 104/2.
pub fn lot(id: PartId) -> Text {
  if id.part == 0 { "Lot {id.lot}" } else { "Lot {id.lot}/{id.part + 1}" }
}

pub fn socks(count: Int) -> Text { count.with_noun("sock", "socks") }

pub fn pairs(count: Int) -> Text { count.with_noun("pair", "pairs") }

pub fn days(count: Int) -> Text { count.with_noun("day", "days") }
