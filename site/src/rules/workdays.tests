import time

type NearDay = Int where -30 <= it <= 30_000

test "the working days are the calendar's Monday to Friday" (day: NearDay) {
  expect is_working(day) == (time.Date.from_day_number(day).weekday() <= 5)
}

test "adding working days matches walking through the calendar" (start: NearDay, count: u8) {
  var day: Int = start, left: Int = count
  while left > 0 or not is_working(day) {
    if is_working(day) { left -= 1 }
    day += 1
  }

  expect plus(start, count) == day
  expect between(start, day) == count
}
