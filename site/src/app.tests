// A test's clock starts on Monday 1 March 2027.
import test_tabs { css, open_tab, wait }
import ./views/helpers {
  add_order, come_back_after, count_card, in_order, open_empty_board, queue, take_steps,
}

with test_tabs

test "the example in README.md runs as shown, on any day of the week" {
  set_time_limit(120s)
  days = each(0..7)
  bath_day = [
    "Wed 3 Mar", "Thu 4 Mar", "Fri 5 Mar", "Mon 8 Mar", "Tue 9 Mar", "Wed 10 Mar", "Wed 10 Mar",
  ][days]
  tab = come_back_after(open_empty_board(), days)
  order = in_order("Ana", ":is(.badge, .figures, .advice)")

  add_order(tab, "Ana", "200", style: "Rib")
  expect tab.has_text(in_order("Ana", ".advice"), "Knit 444 socks.")
  take_steps(tab, "Plan knitting for Ana, Start knitting")
  expect queue(tab) == ["Lot 101 | Bath 1 on {bath_day}"]
  expect tab.texts(order)[..2] == ["Covered", "200 / 200"]

  count_card(tab, "101", ["toe closing"], rejected: "60")
  expect tab.is_visible("Lot 101: 384 good, 60 rejected.")
  expect tab.texts(order)
    == ["23 pairs short", "177 / 200", "Knit 60 socks. They'd catch Bath 1 with no time to spare."]

  tab.click("Plan knitting for Ana")
  expect tab.is_checked("Catch Bath 1 on {bath_day}")
  tab.click("Start knitting")
  expect tab.texts(css("[aria-label='Lot 102'] .badge")) == ["Extra"]
  expect tab.texts(order)[..2] == ["Covered", "201 / 200"]

  tab.click("Sock count")
  expect tab.texts(css(".sum")) == ["0 good + 60 rejected + 444 unfinished = 504 knitted"]
}

test "the date moves on while the board is left open" {
  set_time_limit(120s)
  tab = open_tab("/")
  expect tab.texts(css(".today")) == ["Monday 1 March 2027"]
  wait(24h)
  expect tab.texts(css(".today")) == ["Tuesday 2 March 2027"]
}

test "every screen and dialog fits a phone" {
  set_time_limit(120s)
  tab = open_tab("/")
  tab.resize(360, 740)
  add_order(tab, "W".repeat(60), "100000", style: "M".repeat(60))
  for screen in reverse Screen.all {
    tab.click(screen.label)
    expect not tab.overflows_horizontally(css("html"))
  }

  for opener in [
    "Count Lot 103",
    "Plan knitting for Fjell & Fjord",
    "New order",
    "Rebook Lot 103",
  ] {
    tab.click(opener)
    expect not tab.overflows_horizontally(css("dialog"))
    tab.click("Cancel")
  }

  for opener in ["History of Lot 105", "Correct the last count"] {
    tab.click(opener)
    expect not tab.overflows_horizontally(css("dialog"))
  }
}

test "the largest order at the slowest pace can still be planned" {
  tab = open_tab("/")
  tab.click("Losses & pace")
  for stage in ["Knitting", "Toe closing", "Boarding", "Pairing"] { tab.type(stage, "1") }
  tab.click("Save pace")
  tab.click("Board")
  add_order(tab, "Ana", "999999")
  expect tab.texts(in_order("Ana", ".advice"))
    == ["At these losses, no one lot could make up the order."]

  tab.click("Plan knitting for Ana")
  for size in ["35–38", "39–42", "43–46"] { tab.type(size, "999999") }
  tab.click("Start knitting")
  tab.reload()
  tab.click("Rebook Lot 109")
  expect tab.is_visible("Another bath for Lot 109")
}

test "clicking and typing at random never breaks the page" {
  set_time_limit(120s)
  open_tab("/").run_random_steps(150)
}
