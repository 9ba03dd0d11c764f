// A test's clock starts on Monday 1 March 2027.
import test_tabs { css, open_tab, wait }
import ./views/helpers { add_order, in_order }

with test_tabs

test "the date moves on while the board is left open" {
  set_time_limit(120s)
  tab = open_tab("/")
  expect tab.texts(css(".today")) == ["Monday 1 March 2027"]
  wait(24h)
  expect tab.texts(css(".today")) == ["Tuesday 2 March 2027"]
}

test "every screen and dialog fits a phone" {
  set_time_limit(120s)
  tab = open_tab("/")
  tab.resize(360, 740)
  add_order(tab, "W".repeat(60), "100000", style: "M".repeat(60))
  for screen in reverse Screen.all {
    tab.click(screen.label)
    expect not tab.overflows_horizontally(css("html"))
  }

  for opener in [
    "Count Lot 103",
    "Plan knitting for Fjell & Fjord",
    "New order",
    "Rebook Lot 103",
  ] {
    tab.click(opener)
    expect not tab.overflows_horizontally(css("dialog"))
    tab.click("Cancel")
  }

  for opener in ["History of Lot 105", "Correct the last count"] {
    tab.click(opener)
    expect not tab.overflows_horizontally(css("dialog"))
  }
}

test "the largest order at the slowest pace can still be planned" {
  tab = open_tab("/")
  tab.click("Losses & pace")
  for stage in ["Knitting", "Toe closing", "Boarding", "Pairing"] { tab.type(stage, "1") }
  tab.click("Save pace")
  tab.click("Board")
  add_order(tab, "Ana", "999999")
  expect tab.texts(in_order("Ana", ".advice"))
    == ["At these losses, no one lot could make up the order."]

  tab.click("Plan knitting for Ana")
  for size in ["35–38", "39–42", "43–46"] { tab.type(size, "999999") }
  tab.click("Start knitting")
  tab.reload()
  tab.click("Rebook Lot 109")
  expect tab.is_visible("Another bath for Lot 109")
}

test "clicking and typing at random never breaks the page" {
  set_time_limit(120s)
  open_tab("/").run_random_steps(150)
}
