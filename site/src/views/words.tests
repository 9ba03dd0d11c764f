import json
import test_tabs { css, open_tab }
import ../rules/sample

with test_tabs

const weekdays: List<Text> = ["Mon", "Tue", "Wed", "Thu", "Fri", "Sat", "Sun"]

const months: List<Text> = [
  "Jan", "Feb", "Mar", "Apr", "May", "Jun", "Jul", "Aug", "Sep", "Oct", "Nov", "Dec",
]

// Reads each day as a planner would, taking it to be in 2027 unless it says otherwise. If that's
// the wrong year, its weekday doesn't fit. Returns how many were in other years.
fn check_days(screen: Str) -> Int {
  // A screen's text runs some of its pieces together, as in "Thu 4 MarDue".
  parts = screen.words().list()
  var in_other_years = 0
  for at in 0..parts.size - 2 {
    weekday = weekdays.find(parts[at]) else continue
    number = parts[at + 1].to_int() else continue
    month = months.find(parts[at + 2].first_bytes(3)) else continue
    year = (parts.get(at + 3) else "").first_bytes(4).to_int() else 0
    expect year != 2027
    if year > 2000 { in_other_years += 1 }

    text = "{if year > 2000 { year } else { 2027 }}-{(month + 1).zero_pad(2)}-{number.zero_pad(2)}"
    date = time.Date.parse(text) else panic("there's no such day")
    expect (text, (date.day_number() + 3) % 7) == (text, weekday)
  }

  in_other_years
}

test "no screen or dialog lets a day of another year pass for one of this year" {
  set_time_limit(120s)
  tab = open_tab("/")

  // These are Monday 2 March 2026 and Monday 6 March 2028.
  tab.store(:unsent, "factory", json.encode(sample.build(each(20_514, 21_249))))
  for step in [
    "Dye baths", "Board", "History of Lot 105", "Correct the last count", "Cancel",
    "Plan knitting for Loja do Bolhão", "Cancel", "Rebook Lot 107/2", "Book it",
  ] {
    tab.click(step)
    expect check_days(tab.screen()) > 0
  }
}

// These 120,000 socks take 200 working days to knit, and 200 more to finish.
test "the days along a timeline have their year once it's another" {
  tab = open_tab("/")
  tab.click("Plan knitting for Loja do Bolhão")
  tab.type("39–42", "119988")
  expect tab.texts(css(".axis small"))[5..=6] == ["Mon 13", "Tue 8 2028"]
}
