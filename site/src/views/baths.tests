import test_tabs { css, open_tab }
import ./helpers {
  add_order, count_card, in_order, open_empty_board, open_one_line, open_shared_bath, take_steps,
}

with test_tabs

test "each bath to come lists its lots, and the last day to start another" {
  tab = open_tab("/")
  tab.click("Dye baths")
  expect tab.texts(css(".bath h3"))
    == ["Bath 4, Tue 2 Mar", "Bath 6, Wed 3 Mar", "Bath 3, Thu 4 Mar"]
  expect tab.texts(css("[aria-label='Bath 3'] header small")) == ["Atlantic navy · 1,856 socks"]
  expect tab.texts(css(".bath .badge")) == [
    "In the dyehouse", "No time to spare", "2 days to spare", "2 days to spare", "1 day to spare",
  ]
  expect tab.texts(css(".last-call")) == [
    "It's too late to start a lot for this bath.",
    "A small lot can catch it if it starts by Mon 1 Mar.",
    "A small lot can catch it if it starts by Tue 2 Mar.",
  ]
}

test "moving a bath warns of lots that would miss it, and of orders that would be late" {
  tab = open_tab("/")
  tab.click("Dye baths")
  tab.click("Change the day of Bath 3")
  expect tab.count(css("dialog .alert")) == 0
  tab.type("Day", "2027-02-26")
  expect tab.is_disabled("Move it")
  tab.type("Day", "2027-03-02")
  expect tab.texts(css("dialog .alert")) == ["Lot 107/2 wouldn't be ready."]
  tab.type("Day", "2027-03-10")
  expect tab.texts(css("dialog .alert")) == ["This makes lots late for Loja do Bolhão."]
  tab.click("Move it")
  expect tab.is_visible("Bath 3, Wed 10 Mar")
}

test "a closed order's socks in the dyehouse stay on their bath's list, and are dyed in it" {
  tab = open_shared_bath()
  for card in ["101", "102"] { count_card(tab, card, ["toe closing", "dyeing"]) }
  for step in ["Details for B", "Close order", "Close it", "Dye baths"] { tab.click(step) }
  expect tab.texts(css(".bath header small")) == ["Atlantic navy · 672 socks"]
  expect tab.texts(css(".bath li small")) == ["A · Dyeing", "B · Dyeing"]
  expect tab.texts(css(".bath .badge")) == ["In the dyehouse", "Order closed"]

  tab.click("Board")
  count_card(tab, "101", ["boarding"])
  for step in ["Sock count", "Reopen B", "Board"] { tab.click(step) }
  expect tab.texts(css("[aria-label='Lot 102'] .timing")) == ["Dyed in Bath 1"]
}

test "a closed order's other socks leave the list, and so does a bath that no open order needs" {
  tab = open_tab("/")
  for customer in ["Fjell & Fjord", "Harbour & Hemp"] {
    for step in ["Details for {customer}", "Close order", "Close it"] { tab.click(step) }
  }

  tab.click("Dye baths")
  expect tab.texts(css(".bath h3")) == ["Bath 6, Wed 3 Mar", "Bath 3, Thu 4 Mar"]
  expect tab.texts(css("[aria-label='Bath 3'] header small")) == ["Atlantic navy · 969 socks"]
}

test "moving a bath warns of a card that would still be waiting for a line" {
  tab = open_one_line()
  for step in ["Dye baths", "Change the day of Bath 2"] { tab.click(step) }
  tab.type("Day", "2027-03-05")
  expect tab.texts(css("dialog .alert")) == ["Lot 102 wouldn't be ready."]
}

test "moving a spare lot's bath warns of its order, which is still covered afterwards" {
  set_time_limit(120s)
  tab = open_empty_board()
  add_order(tab, "A", "50", style: "Rib", colour: "Atlantic navy", due: "2027-03-05")
  take_steps(tab, "Plan knitting for A, Start knitting")
  take_steps(tab, "Details for A, Start a lot, 39–42 = 12")
  take_steps(tab, "Book a new bath on Wed 3 Mar, Start knitting")
  take_steps(tab, "Dye baths, Change the day of Bath 2, Day = 2027-03-09")
  expect tab.texts(css("dialog .alert")) == ["This makes lots late for A."]
  tab.click("Move it")
  expect tab.is_visible("Bath 2 is now on Tue 9 Mar.")

  tab.click("Board")
  expect tab.texts(in_order("A", ":is(.badge, .figures, .advice)")) == [
    "Covered",
    "59 / 50",
    "That counts 12 extra socks underway. It should be finished on Fri 5 Mar.",
  ]
}
