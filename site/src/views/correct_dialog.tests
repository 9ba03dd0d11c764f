import test_tabs { BrowserTab, css, open_tab }
import ./helpers { count_card, in_order, open_shared_bath, rows }

with test_tabs

fn open_correction(tab: BrowserTab, card: Str) {
  tab.click("History of Lot {card}")
  tab.click("Correct the last count")
}

test "a corrected count keeps its day and its bath, the figures follow, and Undo takes it back" {
  tab = open_tab("/")
  open_correction(tab, "105")
  expect ["35–38", "39–42", "43–46"].map(size => tab.value(size)) == ["41", "33", ""]
  tab.type("35–38", "320")
  expect tab.is_visible("That's more rejects than were counted in size 35–38.")
  expect tab.is_visible("319 counted") and tab.is_disabled("Save correction")

  tab.type("35–38", "31")
  expect tab.texts(css(".size-fields small")) == ["288 good of 319", "287 good of 320", "0 counted"]
  tab.click("Save correction")
  card = "[data-stage=boarding] [aria-label='Lot 105']"
  expect tab.texts(css("{card} dd")) == ["288", "287", "0"]
  expect tab.texts(css("{card} .timing")) == ["Dyed in Bath 5"]
  expect tab.texts(in_order("Maison", ".figures")) == ["161 / 150", "155 / 150"]

  tab.click("History of Lot 105")
  expect rows(tab, "Counts")[2..] == ["Dyeing | Fri 26 Feb | Lot 105 | 288 · 287 · 0 | 31 · 33 · 0"]
  expect rows(tab, "Socks by size")[0] == "35–38 | 0 | 48 | 288 | 336"
  tab.click("Done")

  tab.click("Undo")
  expect tab.texts(in_order("Maison", ".figures")) == ["155 / 150", "154 / 150"]
}

test "a toe-closing count can be corrected after its bath has run" {
  tab = open_shared_bath()
  count_card(tab, "102", ["toe closing", "dyeing"])
  count_card(tab, "101", ["toe closing", "dyeing", "boarding"])
  tab.click("History of Lot 102")
  expect tab.is_disabled("Take back the last count")

  tab.click("Correct the last count")
  tab.type("39–42", "8")
  tab.click("Save correction")
  tab.reload()
  expect tab.texts(css("[data-stage=dyeing] dd")) == ["0", "220", "0"]
  expect tab.texts(css("[data-stage=dyeing] .timing")) == ["Dyed in Bath 1"]
}

test "a toe-closing count with no good socks can't gain any once its bath has run" {
  tab = open_shared_bath()
  count_card(tab, "102", ["toe closing"])
  tab.click("Count Lot 102")
  tab.type("Good in 39–42", "0")
  tab.type("Rejected in 39–42", "10")
  tab.click("Save count")
  count_card(tab, "101", ["toe closing", "dyeing", "boarding"])
  expect tab.texts(css("[aria-label='Lot 102/2'] dd")) == ["0", "218", "0"]
  expect tab.texts(css("[aria-label='Lot 102/2'] .timing")) == ["Missed Bath 1"]

  saved = tab.stored(:unsent, "factory")
  open_correction(tab, "102/2")
  tab.type("39–42", "5")
  expect tab.has_text(css("dialog .alert"), "its bath has run without them.")
  expect tab.is_disabled("Save correction")
  tab.press_in("39–42", "enter")
  expect tab.stored(:unsent, "factory") == saved
}

test "a count of finished socks can be corrected, and those that it left stay as they are" {
  tab = open_tab("/")
  open_correction(tab, "108/2")
  tab.type("35–38", "")
  tab.type("39–42", "6")
  tab.click("Save correction")
  expect tab.texts(css("[data-stage=finished] dd")) == ["194", "120", "0"]
  expect tab.texts(css("[data-stage=pairing] dd")) == ["0", "123", "125"]
}

test "a correction that isn't a whole number isn't taken for zero" {
  tab = open_tab("/")
  open_correction(tab, "105")
  tab.type("35–38", each("-3", "1o"))
  tab.click("Save correction")
  expect tab.is_visible("Correct the count of Lot 105 out of dyeing")
}
