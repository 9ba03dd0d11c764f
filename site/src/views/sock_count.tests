import test_tabs { css, open_tab }
import ./helpers { rows }

with test_tabs

test "a count moves socks between the totals, and the number knitted stays the same" {
  tab = open_tab("/")
  tab.click("Sock count")
  expect tab.texts(css(".sum")) == ["2,983 good + 556 rejected + 3,493 unfinished = 7,032 knitted"]

  tab.click("Board")
  tab.click("Count Lot 108/2")
  tab.type("Rejected in 39–42", "3")
  tab.type("Good in 43–46", "100")
  tab.click("Move to finished")
  tab.click("Sock count")
  expect tab.texts(css(".sum")) == ["3,203 good + 559 rejected + 3,270 unfinished = 7,032 knitted"]
  expect tab.attribute(css(".shares .rejected"), "style") == "flex-grow: 559;"
  expect rows(tab, "Lots")[0] == "Lot 108 | Elétrico 28 | Nazaré sport | 538 | 37 | 25 | 600"
}

test "a lot that was rejected whole has no card, but its count can still be taken back" {
  tab = open_tab("/")
  tab.click("Count Lot 106")
  tab.type("Rejected in 35–38", "48")
  tab.type("Rejected in 39–42", "36")
  tab.click("Save count")
  expect not tab.is_visible("Count Lot 106")

  for step in ["Sock count", "Lot 106", "Take back the last count", "Take it back", "Board"] {
    tab.click(step)
  }

  expect tab.is_visible("Count Lot 106")
}
