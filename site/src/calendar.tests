// The computer sleeps with the page open, so the date jumps and no waiting time passes.
import test_tabs { BrowserTab, css, open_tab, wait }
import ./rules/fixtures { friday, monday, thursday, wednesday }
import ./views/helpers {
  count_card, open_one_line, open_one_order, plan_order, rows, set_lines, take_steps,
}

shared type FakeCalendar { day: Day = monday }

FakeCalendar is Calendar {
  fn today(self) -> Day { @day }
}

with test_tabs, Calendar = FakeCalendar {}

// Lot 101 is A's, on Bath 1 on Wednesday, and B's plan is open.
fn open_plan_for_b() -> BrowserTab {
  tab = open_one_order()
  plan_order(tab, "B", "100")
  expect tab.is_checked("Join Bath 1 on Wed 3 Mar")
  tab
}

test "after a sleep, a count and a plan go by the new day at once" {
  set_time_limit(120s)
  tab = open_plan_for_b()
  tab.click("Cancel")
  Calendar.day = thursday
  for step in ["Count Lot 101", "Move to toe closing", "Plan knitting for B"] { tab.click(step) }
  expect tab.texts(css(".today")) == ["Thursday 4 March 2027"]
  expect tab.texts(css(".choice > strong")) == ["Book a new bath on Mon 8 Mar"]

  for step in ["Cancel", "History of Lot 101"] { tab.click(step) }
  expect rows(tab, "Counts") == ["Knitting | Thu 4 Mar | Lot 101 | 0 · 444 · 0 | 0 · 0 · 0"]
}

test "a plan that was left open doesn't join a bath whose day has gone, or book another unseen" {
  set_time_limit(120s)
  tab = open_plan_for_b()
  before = tab.stored(:unsent, "factory")
  Calendar.day = thursday
  if each(false, true) { tab.click("Start knitting") } else { tab.press_in("39–42", "enter") }
  expect tab.stored(:unsent, "factory") == before
  expect tab.is_visible("Book a new bath on Mon 8 Mar?")

  tab.click("Start it")
  expect tab.texts(css("[aria-label='Lot 102'] .timing")) == ["Bath 2 on Mon 8 Mar"]
}

test "a count that was left open asks each time that it's sent, if its bath has gone meanwhile" {
  set_time_limit(120s)
  tab = open_one_order()
  count_card(tab, "101", ["toe closing"])
  take_steps(tab, "Count Lot 101, Rejected in 39–42 = 4")
  Calendar.day = thursday
  tab.click("Move to dyeing")
  expect tab.is_visible("Put Lot 101 in the dyehouse?")
  tab.click("Cancel")
  expect tab.value("Rejected in 39–42") == "4"
  expect tab.texts(css("[data-stage=toe_closing] h4")) == ["Lot 101"]

  tab.click("Move to dyeing")
  expect tab.is_visible("Put Lot 101 in the dyehouse?")
  tab.click("Put it in")
  expect tab.is_visible("Lot 101: 440 good, 4 rejected.")
  expect tab.texts(css("[aria-label='Lot 101'] .timing")) == ["Bath 1 was due Wed 3 Mar"]
  tab.click("History of Lot 101")
  expect rows(tab, "Counts")[1] == "Toe closing | Thu 4 Mar | Lot 101 | 0 · 440 · 0 | 0 · 4 · 0"
}

// The computer sleeps until Friday between the two halves of each of these. If what the first half
// left showing no longer holds, the page has to say the third part, and save nothing.
const interrupted: List<(Text, Text, Text?)> = [
  ("Count Lot 105", "Move to pairing", none),
  ("Count Lot 103", "Move to dyeing", "Put Lot 103 in the dyehouse?"),
  ("Count Lot 103", "Rejected in 39–42 = 1, Move to dyeing", none),
  (
    "Count Lot 107, Rejected in 35–38 = 224, Rejected in 39–42 = 435, Save count, "
      + "History of Lot 107/2, Correct the last count, 39–42 = 0",
    "Save correction",
    "Put Lot 107 in the dyehouse?",
  ),
  (
    "Plan knitting for Loja do Bolhão",
    "Start knitting",
    "The day has changed since this lot was planned, and so has its bath.",
  ),
  (
    "Plan knitting for Fjell & Fjord",
    "Start knitting",
    "The day has changed since this lot was planned, and so has its bath.",
  ),
  ("Plan knitting for Fjell & Fjord", "43–46 = 60, Start knitting", none),
  ("Board", "Rebook Lot 106, Book it", none),
  ("Rebook Lot 106", "Book it", "That day has gone. Choose today or later."),
  (
    "Rebook Lot 107/2, Book it, Rebook Lot 103, Book a new bath, Day = 2027-03-10, Join Bath 8 on Thu 4 Mar",
    "Book it",
    "That dye bath's day has gone. Change its day, or book another.",
  ),
  (
    "Dye baths, Change the day of Bath 4, Day = 2027-03-03",
    "Move it",
    "That day has gone. Choose today or later.",
  ),
  ("History of Lot 106, Remove this lot", "Remove it", none),
  ("Losses & pace, Knitting lines = 3", "Save pace", none),
  ("More", "Load the sample, Replace it", none),
  (
    "More, Load the sample",
    "Replace it",
    "The day has changed since you were asked, so nothing was done.",
  ),
]

test "after a sleep, a form saves what it would on a page that had noticed the day, or nothing" {
  set_time_limit(120s)
  (first_half, second_half, objection) = interrupted[each(0..interrupted.size)]
  slept = open_tab("/")
  set_lines(slept, "1")
  take_steps(slept, first_half)
  before = slept.stored(:unsent, "factory")
  Calendar.day = friday
  take_steps(slept, second_half)
  expect slept.texts(css(".today")) == ["Friday 5 March 2027"]
  if objection is some(message) {
    expect slept.stored(:unsent, "factory") == before
    expect slept.is_visible(message)
    return
  }

  fresh = open_tab("/", browser: "another")
  fresh.store(:unsent, "factory", before)
  fresh.reload()
  take_steps(fresh, "{first_half}, {second_half}")
  saved = slept.stored(:unsent, "factory")
  expect saved != before and saved == fresh.stored(:unsent, "factory")
}

// On Monday the move would make lot 101 a day late. By Friday, it would be knitted on Monday and
// take two days to close.
test "a move in the queue is judged by the day that it's made" {
  set_time_limit(120s)
  tab = open_one_line()
  tab.press_in("Move Lot 102", "enter")
  for key in ["up", "enter"] { tab.press(key) }
  Calendar.day = wednesday
  tab.click("Move it")
  expect tab.texts(css("[data-stage=knitting] h4")) == ["Lot 101", "Lot 102"]

  tab.press_in("Move Lot 102", "enter")
  tab.press("up")
  Calendar.day = friday
  tab.press("enter")
  expect tab.is_visible("Lot 101 would be 3 days late for Bath 1.")
}

test "the board shows the new day as soon as it's used" {
  tab = open_tab("/")
  Calendar.day = thursday
  match each("click", "key", "pointer") {
    "click" => tab.click(css("h1"))
    "key" => tab.press("tab")
    else => {
      tab.hover(css("h1"))
      wait(1s)
    }
  }

  expect tab.texts(css(".today")) == ["Thursday 4 March 2027"]
}
