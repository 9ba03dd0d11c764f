import test_tabs { BrowserTab, css, open_tab }
import ./helpers { count_card, in_order, rows }

with test_tabs

test "the odd socks are listed apart from the pairs" {
  tab = open_tab("/")
  tab.click("Sock count")
  expect tab.is_visible("5 odd socks")
  expect tab.texts(css(".washing-line strong"))
    == ["39–42 · Bath 7", "35–38 · Bath 7", "35–38 · Bath 2", "39–42 · Bath 1", "35–38 · Bath 1"]
  expect rows(tab, "Finished pairs").last()
    == "Casa Amaral | Ribeira rib · Granite grey | 800 | 820 | 2 | Reopen"
}

test "an odd sock finds a partner from its own bath" {
  tab = open_tab("/")
  count_card(tab, "108/2", ["finished"])
  tab.click("Sock count")

  // The 125 and 123 socks of the middle size pair up, and the 125 large ones leave one over.
  expect tab.texts(css(".washing-line strong"))[..2] == ["43–46 · Bath 7", "35–38 · Bath 7"]
}

test "odd socks from two baths stay odd" {
  tab = open_tab("/")
  count_card(tab, "105", ["pairing", "finished"])
  count_card(tab, "106", ["toe closing"], rejected: "1")
  count_card(tab, "106", ["dyeing", "boarding", "pairing", "finished"])

  // The pairs are 139 and 143 from the first bath, and 24 and 17 from the second.
  tab.click("Sock count")
  expect rows(tab, "Finished pairs")[2]
    == "Maison Lenoir | Alfama lisle · Port wine | 300 | 323 | 2 | Open"
  expect tab.texts(css(".washing-line strong"))[2..4] == ["39–42 · Bath 6", "39–42 · Bath 5"]
}

test "a finished order closes without a question, and can be reopened" {
  tab = open_tab("/")
  count_card(tab, "108/2", ["finished"])
  tab.click("Details for Elétrico 28")
  tab.click("Close order")
  expect tab.count(css(".order")) == 4

  for step in ["Sock count", "Reopen Elétrico 28", "Board"] { tab.click(step) }
  expect tab.texts(in_order("Elétrico", ".badge")) == ["Ready to ship"]
}
