// The factory works from Monday to Friday.

// A day, counted from Thursday 1 January 1970.
pub type Day = Int

pub fn is_working(day: Day) -> Bool { (day + 3).floor_mod(7) < 5 }

// Numbers the working days in a row. A weekend has the number of the Monday after it.
fn ordinal(day: Day) -> Int { (day + 3).floor_div(7) * 5 + min((day + 3).floor_mod(7), 5) }

// The day that's `count` working days on from `day`, or from the next Monday if that's a weekend.
pub fn plus(day: Day, count: Int) -> Day {
  claim is_working(result) and between(day, result) == count
  claim if count >= 0 { result >= day }

  target = ordinal(day) + count
  target.floor_div(5) * 7 + target.floor_mod(5) - 3
}

// The first working day that's later than `day`.
pub fn next(day: Day) -> Day {
  claim result > day and is_working(result)
  claim every skipped in day + 1..result { not is_working(skipped) }

  plus(day + 1, 0)
}

// How many working days there are from `from` up to, but not including, `to`.
pub fn between(from: Day, to: Day) -> Int { ordinal(to) - ordinal(from) }
