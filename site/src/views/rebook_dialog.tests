import test_tabs { css, open_tab, wait }
import ./helpers { in_order, open_empty_board, open_one_line, plan_order, rows, take_steps }

with test_tabs

test "lots that missed their bath are booked on another before they can be dyed" {
  tab = open_tab("/")
  for step in ["Count Lot 103", "Move to dyeing", "Count Lot 103", "Move to boarding"] {
    tab.click(step)
  }

  expect tab.texts(in_order("Harbour", ".badge")) == ["Missing a bath"]

  tab.click("Count Lot 107")
  expect tab.is_visible("Another bath for Lot 107") and tab.value("Day") == "2027-03-02"
  tab.type("Day", "2027-03-06")
  expect tab.is_visible("The dyehouse is closed at the weekend.") and tab.is_disabled("Book it")
  tab.type("Day", "2027-03-11")
  expect tab.texts(css(".outcome"))
    == ["The lot would be finished on Mon 15 Mar, after the due date."]
  tab.type("Day", "2027-03-10")
  expect tab.texts(css(".outcome")) == ["The lot would be finished on Fri 12 Mar, in time."]
  tab.click("Book it")

  tab.click("Rebook Lot 107/2")
  expect tab.is_checked("Join Bath 8 on Wed 10 Mar")
  tab.click("Book it")
  expect tab.texts(in_order("Harbour", ".badge")) == ["Covered"]
}

test "a lot that sits at its stage falls behind its bath" {
  set_time_limit(120s)
  tab = open_tab("/")
  wait(48h)
  expect tab.texts(css("[data-stage=knitting] .timing"))
    == ["2 days late for Bath 6", "1 day late for Bath 3"]
  expect tab.texts(css("[data-stage=dyeing] .timing")) == ["Bath 4 was due Tue 2 Mar"]

  tab.click("Rebook Lot 106")
  tab.type("Day", "2027-03-04")
  expect tab.texts(css(".outcome")) == ["The lot would miss that bath by 1 day."]
}

test "socks that have been dyed can't be rebooked" {
  tab = open_tab("/")
  expect tab.is_visible("Rebook Lot 104") and not tab.is_visible("Rebook Lot 105")
}

test "if another tab takes away the bath that was picked, a new one is offered" {
  (first, second) = (open_tab("/"), open_tab("/"))
  for step in ["Rebook Lot 107/2", "Book it"] { second.click(step) }
  first.click("Rebook Lot 103")
  expect first.is_checked("Join Bath 8 on Wed 3 Mar")
  second.click("Undo")
  expect first.texts(css(".choice")) == ["Book a new bath"] and first.is_checked("Book a new bath")
}

// Bath 5 ran on Thu 25 Feb, the day before lot 106 was started.
test "a bath whose day has gone isn't offered until its day is changed" {
  tab = open_tab("/")
  for step in ["History of Lot 105", "Take back the last count", "Take it back"] { tab.click(step) }
  expect tab.texts(css("[aria-label='Lot 105'] .timing")) == ["Bath 5 was due Thu 25 Feb"]
  tab.click("Rebook Lot 106")
  expect tab.texts(css(".choice")) == ["Book a new bath"]

  for step in ["Cancel", "Dye baths", "Change the day of Bath 5"] { tab.click(step) }
  tab.type("Day", "2027-03-03")
  for step in ["Move it", "Board", "Rebook Lot 106"] { tab.click(step) }
  expect tab.texts(css(".choice")) == ["Join Bath 5 on Wed 3 Mar", "Book a new bath"]
  tab.click("Book it")
  expect tab.texts(css("[aria-label='Lot 106'] .timing")) == ["Bath 5 on Wed 3 Mar"]
}

test "a waiting card is rebooked by the day that the queue would have it ready" {
  tab = open_one_line()
  tab.click("Rebook Lot 102")
  expect tab.value("Day") == "2027-03-08"
  tab.type("Day", "2027-03-04")
  expect tab.texts(css(".outcome")) == ["The lot would miss that bath by 2 days."]
}

test "two lots' odd socks make a pair once they're booked on one bath" {
  set_time_limit(120s)
  tab = open_empty_board()
  plan_order(tab, "A", "11")
  take_steps(tab, "39–42 = 13, Start knitting, Plan knitting for A")
  take_steps(tab, "39–42 = 13, Book a new bath on Wed 3 Mar, Start knitting, Details for A")
  expect rows(tab, "Pairs by size")[1] == "39–42 | 11 | 0 | 10 | 1 | 2"
  expect tab.texts(in_order("A", ".badge")) == ["1 pair short"]

  take_steps(tab, "Done, Rebook Lot 102, Join Bath 1 on Wed 3 Mar, Book it, Details for A")
  expect rows(tab, "Pairs by size")[1] == "39–42 | 11 | 0 | 11 | 0 | 1"
  expect tab.texts(in_order("A", ".badge")) == ["Covered"]
}
