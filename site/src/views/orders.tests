// The sample's figures were worked out apart from the page, in exact fractions.
import test_tabs { BrowserTab, css, open_tab, wait }
import ./helpers {
  add_order, edit_order, in_order, open_empty_board, open_one_order, rows, start_order,
}

with test_tabs

test "each order shows its expected pairs, and the soonest is first" {
  tab = open_tab("/")
  expect tab.texts(css(".order h3"))
    == ["Elétrico 28", "Maison Lenoir", "Fjell & Fjord", "Loja do Bolhão", "Harbour & Hemp"]
  expect tab.texts(css(".order .badge"))
    == ["Covered", "Covered", "16 pairs short", "22 pairs short", "Covered"]
  expect tab.texts(in_order("Loja", ".figures")) == ["122 / 120", "222 / 240", "116 / 120"]
  expect tab.texts(in_order("Maison", ".figures")) == ["155 / 150", "154 / 150"]
  expect tab.texts(in_order("Harbour", ".figures")) == ["106 / 100", "207 / 200", "106 / 100"]
  expect tab.texts(in_order("Elétrico", ".figures")) == ["96 / 90", "123 / 120", "61 / 60"]
  expect tab.texts(css(".summary")) == ["2 orders look short, by 38 pairs."]
}

test "each order says what to knit and whether it would catch the bath" {
  set_time_limit(120s)
  tab = open_tab("/")
  expect tab.texts(css(".advice")) == [
    "It should be finished on Mon 1 Mar.",
    "That counts 84 extra socks underway. It should be finished on Fri 5 Mar.",
    "Knit 48 socks. They'd miss Bath 4 by 1 day. There's time to hold it.",
    "Knit 60 socks. They'd catch Bath 3 with 1 day to spare.",
    "It should be finished on Mon 8 Mar.",
  ]

  wait(24h)
  expect tab.texts(in_order("Loja", ".advice"))
    == ["Knit 60 socks. They'd catch Bath 3 with no time to spare."]
}

test "the bars are drawn from the finished and the expected pairs" {
  tab = open_tab("/")

  // Elétrico has 62 of its 120 middle pairs, and Fjell expects 134 of its 150 large ones.
  expect tab.attribute(in_order("Elétrico", ".bar:nth-of-type(2) .finished"), "style")
    == "width: 51%;"
  expect tab.attribute(in_order("Fjell", ".bar:nth-of-type(3) .expected"), "style") == "width: 89%;"
}

test "planning for a bad week calls for more socks" {
  tab = open_tab("/")
  tab.click("A bad week")
  expect tab.texts(in_order("Loja", ".figures")) == ["119 / 120", "217 / 240", "113 / 120"]
  expect tab.has_text(in_order("Loja", ".advice"), "Knit 96 socks.")
}

test "a due day has its year if that isn't this year" {
  tab = open_tab("/")
  for (due, shown) in [
    ("2028-03-10", "Due Fri 10 Mar 2028"),
    ("2027-03-12", "Due Fri 12 Mar"),
    ("2027-12-31", "Due Fri 31 Dec"),
    ("2026-12-31", "Due Thu 31 Dec 2026"),
  ] {
    edit_order(tab, "Maison Lenoir", "Due = {due}, Save order")
    expect tab.texts(in_order("Maison", ".facts small")) == [shown]
  }
}

test "splitting a lot with no rejects doesn't turn its order short" {
  set_time_limit(120s)
  tab = open_one_order()
  for card in ["101", "101/2", "101/3"] {
    tab.click("Count Lot {card}")
    tab.type("Good in 39–42", "1")
    tab.click("Move to toe closing")
  }

  expect tab.texts(in_order("A", ".badge")) == ["Covered"]
  tab.click("Details for A")
  expect rows(tab, "Pairs by size")[1] == "39–42 | 200 | 0 | 200 | 0 | 1"
}

test "a spare lot only makes its order late once the order needs it" {
  set_time_limit(120s)
  tab = open_empty_board()
  start_order(tab, "A", "50")
  edit_order(tab, "A", "Due = 2027-03-05, Save order")
  for step in ["Details for A", "Start a lot"] { tab.click(step) }
  tab.type("39–42", "700")
  for step in ["Book a new bath on Thu 4 Mar", "Start knitting"] { tab.click(step) }
  expect tab.texts(in_order("A", ".figures")) == ["370 / 50"]

  covered: List<Text> = [
    "Covered",
    "That counts 700 extra socks underway. It should be finished on Fri 5 Mar.",
  ]
  late: List<Text> = ["Running late", "It should be finished on Mon 8 Mar."]
  for (pairs, outlook, shown) in [
    ("50", "Usual losses", covered),
    ("54", "Usual losses", covered),
    ("54", "A bad week", late),
    ("55", "Usual losses", late),
  ] {
    edit_order(tab, "A", "39–42 = {pairs}, Save order")
    tab.click(outlook)
    expect tab.texts(in_order("A", ":is(.badge, .advice)")) == shown
  }
}

test "an order whose socks were all spoiled in a bath says that the bath has run" {
  tab = open_tab("/")
  tab.click("Count Lot 104")
  for (size, socks) in [("35–38", "138"), ("39–42", "319"), ("43–46", "283")] {
    tab.type("Rejected in {size}", socks)
  }

  tab.click("Save count")
  expect tab.texts(in_order("Fjell", ":is(.badge, .advice)")) == [
    "360 pairs short",
    "Knit 1,392 socks. Bath 4 has run, so they'd need another. They'd be finished after the due date.",
  ]

  add_order(tab, "Ana", "10")
  expect tab.has_text(in_order("Ana", ".advice"), "The order has no dye bath yet.")
}
