import test_tabs { BrowserTab, css, open_tab, wait }
import ./helpers { rows }

with test_tabs

test "a count moves socks between the totals, and the number knitted stays the same" {
  tab = open_tab("/")
  tab.click("Sock count")
  expect tab.texts(css(".sum")) == ["2,983 good + 556 rejected + 3,493 unfinished = 7,032 knitted"]

  tab.click("Board")
  tab.click("Count Lot 108/2")
  tab.type("Rejected in 39–42", "3")
  tab.type("Good in 43–46", "100")
  tab.click("Move to finished")
  tab.click("Sock count")
  expect tab.texts(css(".sum")) == ["3,203 good + 559 rejected + 3,270 unfinished = 7,032 knitted"]
  expect tab.attribute(css(".shares .rejected"), "style") == "flex-grow: 559;"
  expect rows(tab, "Lots")[0] == "Lot 108 | Elétrico 28 | Nazaré sport | 538 | 37 | 25 | 600"
}

test "a lot that was rejected whole has no card, but its count can still be taken back" {
  tab = open_tab("/")
  tab.click("Count Lot 106")
  tab.type("Rejected in 35–38", "48")
  tab.type("Rejected in 39–42", "36")
  tab.click("Save count")
  expect not tab.is_visible("Count Lot 106")

  for step in ["Sock count", "Lot 106", "Take back the last count", "Take it back", "Board"] {
    tab.click(step)
  }

  expect tab.is_visible("Count Lot 106")
}

fn listed(tab: BrowserTab) -> List<Text> { tab.texts(css("table[aria-label=Lots] tbody .link")) }

test "a lot is found by the name that its row shows" {
  tab = open_tab("/")
  tab.click("Sock count")
  tab.type(css("[type=search]"), each("Lot 105", "lot 105", "LOT 105", "105"))
  wait(1s)
  expect listed(tab) == ["Lot 105"]
}

test "lots sort by their numbers, and are found by name, once those have four digits" {
  set_time_limit(120s)
  tab = open_tab("/")
  for step in ["Count Lot 105", "Move to pairing"] { tab.click(step) }
  saved = tab.stored(:unsent, "factory") else ""
  tab.store(:unsent, "factory", saved.replace(`"next_lot":109`, `"next_lot":1000`))
  for step in ["Plan knitting for Fjell & Fjord", "Start knitting", "Sock count"] {
    tab.click(step)
  }

  expect listed(tab)[..3] == ["Lot 1000", "Lot 108", "Lot 107"]

  tab.type(css("[type=search]"), "Lot 1000")
  wait(1s)
  expect listed(tab) == ["Lot 1000"]
}
