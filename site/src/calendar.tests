// The computer sleeps with the page open, so the date jumps and no waiting time passes.
import test_tabs { BrowserTab, css }
import ./views/helpers { open_empty_board, plan_order, rows, start_order }

// This is 1 March 2027.
const monday = 20_878
const thursday = monday + 3

shared type FakeCalendar { day: Day = monday }

FakeCalendar is Calendar {
  fn today(self) -> Day { @day }
}

with test_tabs, Calendar = FakeCalendar {}

// Lot 101 is A's, on Bath 1 on Wednesday, and B's plan is open.
fn open_plan_for_b() -> BrowserTab {
  tab = open_empty_board()
  start_order(tab, "A", "Atlantic navy", "200")
  plan_order(tab, "B", "Atlantic navy", "100")
  expect tab.is_checked("Join Bath 1 on Wed 3 Mar")
  tab
}

test "after a sleep, a count and a plan go by the new day at once" {
  set_time_limit(120s)
  tab = open_plan_for_b()
  tab.click("Cancel")
  Calendar.day = thursday
  for step in ["Count Lot 101", "Move to toe closing", "Plan knitting for B"] { tab.click(step) }
  expect tab.texts(css(".today")) == ["Thursday 4 March 2027"]
  expect tab.texts(css(".choice > strong")) == ["Book a new bath on Mon 8 Mar"]

  for step in ["Cancel", "History of Lot 101"] { tab.click(step) }
  expect rows(tab, "Counts") == ["Knitting | Thu 4 Mar | Lot 101 | 0 · 444 · 0 | 0 · 0 · 0"]
}

test "a plan that was left open doesn't join a bath whose day has gone, or book another unseen" {
  set_time_limit(120s)
  tab = open_plan_for_b()
  before = tab.stored(:unsent, "factory")
  Calendar.day = thursday
  if each(false, true) { tab.click("Start knitting") } else { tab.press_in("39–42", "enter") }
  expect tab.stored(:unsent, "factory") == before
  expect tab.is_visible("Book a new bath on Mon 8 Mar?")

  tab.click("Start it")
  expect tab.texts(css("[aria-label='Lot 102'] .timing")) == ["Bath 2 on Mon 8 Mar"]
}
