import test_tabs { css, open_tab }
import ./helpers { count_card, in_order, open_shared_bath, rows }

with test_tabs

test "an order's table has its pairs by size, with odd socks apart" {
  tab = open_tab("/")
  tab.click("Details for Loja do Bolhão")
  expect rows(tab, "Pairs by size") == [
    "35–38 | 120 | 0 | 122 | 0 | 0",
    "39–42 | 240 | 0 | 222 | 18 | 1",
    "43–46 | 120 | 0 | 116 | 4 | 1",
    "All sizes | 480 | 0 | 460 | 22 | 2",
  ]

  tab.click("Done")
  tab.click("Details for Elétrico 28")
  expect rows(tab, "Pairs by size").last() == "All sizes | 270 | 158 | 280 | 0 | 2"
}

test "it says which counts each rate comes from" {
  tab = open_tab("/")
  tab.click("Details for Maison Lenoir")
  expect tab.texts(css(".rates strong")) == ["3.3%", "1.7%", "11.6%", "0.8%", "1.1%"]
  expect tab.texts(css(".rates small"))[2..] == ["its own counts", "all styles", "all styles"]
}

test "an order that grows is short again" {
  tab = open_tab("/")
  tab.click("Details for Elétrico 28")
  tab.click("Edit order")
  expect tab.attribute("Style", "readonly") is not none and not tab.is_disabled("Colour")
  expect tab.value("Due") == "2027-03-03"
  tab.type("35–38", "100")
  tab.click("Save order")
  expect tab.texts(in_order("Elétrico", ".badge")) == ["4 pairs short"]
  expect tab.has_text(
    in_order("Elétrico", ".advice"),
    "Knit 12 socks. Bath 7 has run, so they'd need another.",
  )
}

test "closing an unfinished order asks first, and keeps its losses in the forecast" {
  tab = open_tab("/")
  tab.click("Details for Elétrico 28")
  tab.click("Close order")
  tab.click("Cancel")
  expect tab.is_visible("Due Wednesday 3 March 2027")

  tab.click("Close order")
  tab.click("Close it")
  expect tab.count(css(".order")) == 4 and tab.count(css("[data-stage=pairing] .lot")) == 0
  expect tab.texts(in_order("Harbour", ".figures")) == ["106 / 100", "207 / 200", "106 / 100"]
}

test "closing an order early says that its socks will be dyed, just while they wait for their bath" {
  tab = open_shared_bath()
  counts: List<(Text, List<Str>, Bool)> = [
    ("102", ["toe closing"], false),
    ("102", ["dyeing"], true),
    ("101", ["toe closing", "dyeing", "boarding"], false),
  ]

  for (card, stages, is_waiting) in counts {
    count_card(tab, card, stages)
    for step in ["Details for B", "Close order"] { tab.click(step) }
    expect tab.screen().contains("Its 228 socks in the dyehouse will still be dyed.") == is_waiting
    for step in ["Cancel", "Done"] { tab.click(step) }
  }
}

test "an order's details are titled by its customer, and still give its due day" {
  tab = open_tab("/")
  tab.click("Details for Maison Lenoir")
  expect tab.texts(css("dialog h2")) == ["Maison Lenoir"]
  expect tab.is_visible("Due Monday 8 March 2027")
}
