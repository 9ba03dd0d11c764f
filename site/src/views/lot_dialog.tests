import test_tabs { css, open_tab }
import ./helpers { count_card, in_order, open_one_order, rows, take_steps }

with test_tabs

test "a lot's record accounts for every sock, on all of its cards" {
  tab = open_tab("/")
  tab.click("History of Lot 108/2")
  expect rows(tab, "Socks by size")
    == ["35–38 | 193 | 11 | 0 | 204", "39–42 | 125 | 16 | 123 | 264", "43–46 | 0 | 7 | 125 | 132"]
  expect rows(tab, "Counts")[3..] == [
    "Boarding | Thu 25 Feb | Lot 108 | 194 · 249 · 125 | 1 · 2 · 1",
    "Pairing | Fri 26 Feb | Lot 108 | 193 · 125 · 0 | 1 · 1 · 0",
  ]
}

test "taking back a count returns its rejects, and rejoins the socks that it left" {
  tab = open_tab("/")
  tab.click("History of Lot 108")
  tab.click("Take back the last count")
  tab.click("Take it back")
  expect tab.count(css("[data-stage=finished] .lot")) == 0
  expect tab.texts(css("[data-stage=pairing] dd")) == ["194", "249", "125"]
}

const advice = "If only its numbers are wrong, correct the count instead."

// Lots 103 and 107 share Bath 3, and lot 107/2 is still being knitted.
test "a lot's history says why a count that settles a bath can't be taken back" {
  tab = open_tab("/")
  count_card(tab, "107", ["dyeing"])
  count_card(tab, "103", ["dyeing", "boarding"])
  for (lot, reason) in [
    (107, "These socks have been dyed since the last count, so it can't be taken back."),
    (103, "Lot 107 missed this lot's bath. Book it another before taking back the last count."),
  ] {
    tab.click("History of Lot {lot}")
    expect tab.is_disabled("Take back the last count") and tab.is_visible("{reason} {advice}")
    tab.click("Done")
  }
}

test "a count whose cards have different baths can't be taken back, but can be corrected" {
  tab = open_tab("/")
  for step in ["Rebook Lot 107/2", "Book it", "History of Lot 107"] { tab.click(step) }
  expect tab.has_text(css("dialog .alert"), "Book them on one before taking it back. {advice}")

  tab.click("Correct the last count")
  tab.type("35–38", "14")
  tab.click("Save correction")
  expect tab.texts(css("[aria-label='Lot 107'] dd")) == ["214", "435", "0"]
  expect tab.texts(css("[aria-label^='Lot 107'] .timing"))
    == ["Bath 8 on Wed 3 Mar", "Bath 3 on Thu 4 Mar"]
}

test "the planner is warned before a bath goes back to not having run" {
  tab = open_tab("/")
  tab.click("History of Lot 105")
  tab.click("Take back the last count")
  expect tab.screen().contains("Bath 5 will count as not yet run.")
  tab.click("Take it back")

  tab.click("History of Lot 105")
  tab.click("Take back the last count")
  effect = "Its socks go back to toe closing, to be counted again."
  expect tab.is_visible("Only do this if the count never happened. {effect} {advice}")
}

test "an answer doesn't take back a count that another tab made after the question" {
  (first, second) = (open_tab("/"), open_tab("/"))
  first.click("History of Lot 105")
  first.click("Take back the last count")
  second.click("Count Lot 105")
  second.click("Move to pairing")
  first.click("Take it back")
  expect first.is_visible("The board changed in another tab, so nothing was done.")
  expect first.texts(css("[data-stage=pairing] h4")) == ["Lot 105", "Lot 108/2"]
}

test "removing an extra lot brings its shortfall back" {
  tab = open_tab("/")
  tab.click("History of Lot 106")
  expect tab.is_visible("This lot has yet to be counted.")
  tab.click("Remove this lot")
  tab.click("Remove it")
  expect tab.texts(in_order("Maison", ".figures")) == ["136 / 150", "140 / 150"]
}

test "once an order's first lot is removed, its next is no longer an extra one" {
  set_time_limit(120s)
  tab = open_one_order()
  take_steps(tab, "Details for A, Start a lot, 39–42 = 120, Catch Bath 1 on Wed 3 Mar")
  tab.click("Start knitting")
  expect tab.texts(css("[aria-label='Lot 102'] .badge")) == ["Extra"]

  take_steps(tab, "History of Lot 101, Remove this lot, Remove it")
  expect tab.is_visible("Removed lot 101.")
  expect tab.texts(css(".lot :is(h4, .badge)")) == ["Lot 102"]
  expect tab.texts(in_order("A", ":is(.badge, .figures, .advice)"))
    == ["146 pairs short", "54 / 200", "Knit 324 socks. They'd catch Bath 1 with no time to spare."]
}
