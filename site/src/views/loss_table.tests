import test_tabs { BrowserTab, css, open_tab }
import ./helpers { count_card, in_order, open_two_orders, rows }

with test_tabs

test "each style has its loss at each stage, and the worst is first" {
  tab = open_tab("/")
  tab.click("Losses & pace")
  expect rows(tab, "Losses")[..2] == [
    "Alfama lisle | 3.3% 22 of 672 | 1.7% 11 of 650 | 11.6% 74 of 639 | 0.8% all styles | 1.1% all styles | 824",
    "Estrela hiker | 3.6% 70 of 1,956 | 3.7% 69 of 1,886 | 2.7% 29 of 1,077 | 1.0% 11 of 1,048 | 1.4% 14 of 1,037 | 882",
  ]
}

test "rejects that are entered first leave their own order at once, and the losses later" {
  tab = open_two_orders("200", style: "Lace", colour: "Port wine")
  count_card(tab, "101", ["toe closing"], good: "0", rejected: "100")
  expect tab.texts(css(".order .figures")) == ["155 / 200", "200 / 200"]
  expect tab.has_text(in_order("A", ".advice"), "Knit 108 socks.")
  expect tab.texts(in_order("B", ".badge")) == ["Covered"]

  // The two cards should leave 276.7 and 39.8 socks, which are 316 together.
  count_card(tab, "101/2", ["toe closing"], good: "300", rejected: "0")
  expect tab.texts(css(".order .figures")) == ["158 / 200", "200 / 200"]

  count_card(tab, "101/3", ["toe closing"], good: "44", rejected: "0")
  expect tab.texts(css(".order .figures")) == ["158 / 200", "158 / 200"]
  tab.click("Losses & pace")
  expect rows(tab, "Losses")[0].starts_with("Rib | 22.5% 100 of 444 |")
}

test "wherever the losses are shown, the page says which counts they leave out" {
  tab = open_tab("/")
  tab.click(each("Losses & pace", "Details for Harbour & Hemp"))
  expect tab.screen().contains("A count that leaves socks behind stays out of these rates")
}
