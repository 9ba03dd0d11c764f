import test_tabs { BrowserTab, css, open_tab }
import ./helpers {
  add_order, count_card, in_order, is_boarding, open_empty_board, restore, take_steps,
}

with test_tabs

test "a count can be undone and redone, by the buttons or the keys" {
  tab = open_tab("/")
  expect tab.is_disabled("Undo")
  count_card(tab, "105", ["pairing"])
  tab.click("Undo")
  expect is_boarding(tab)
  tab.click("Redo")
  expect not is_boarding(tab)
  tab.press("ctrl+z")
  tab.reload()
  expect is_boarding(tab)
}

test "Undo takes back the last 50 changes, and no more" {
  set_time_limit(120s)
  tab = open_empty_board()
  tab.click("Losses & pace")
  for pace in 601..=651 { take_steps(tab, "Knitting = {pace}, Save pace") }
  for _ in 1..=50 { tab.click("Undo") }
  expect tab.value("Knitting") == "601" and tab.is_disabled("Undo")
}

test "Undo can't erase what another tab has done" {
  (first, second) = (open_tab("/"), open_tab("/"))
  count_card(first, "105", ["pairing"])
  add_order(second, "Ana", "10")
  expect first.is_disabled("Undo") and first.count(css(".order")) == 6
}

test "an empty board says so on every screen, and assumes its losses" {
  tab = open_tab("/")
  tab.click("Start your own")
  tab.click("Replace it")
  expect not tab.is_visible("Start your own")
  for (screen, text) in [
    ("Dye baths", "No baths are booked."),
    ("Losses & pace", "There are no styles"),
    ("Sock count", "0 good + 0 rejected + 0 unfinished = 0 knitted"),
    ("Board", "There are no open orders."),
  ] {
    tab.click(screen)
    expect tab.has_text(css("main"), text)
  }

  // Five losses of 2% leave 90.4%, so 1,000 socks take 1,107, which rounds up to 93 dozen.
  add_order(tab, "Ana", "500")
  expect tab.has_text(in_order("Ana", ".advice"), "Knit 1,116 socks.")
}

test "a backup brings the board back as it was" {
  tab = open_tab("/")
  tab.click("More")
  tab.click("Download a backup")
  expect tab.downloads()[0].name == "sock-board-2027-03-01.json"
  count_card(tab, "105", ["pairing"])
  restore(tab, tab.downloads()[0].text())
  tab.click("Replace it")
  expect is_boarding(tab)
}

test "a backup or a saved board whose socks don't add up is refused" {
  tab = open_tab("/")
  count_card(tab, "105", ["pairing"])
  doctored = (tab.stored(:unsent, "factory") else "").replace(`"medium":467`, `"medium":468`)
  expect doctored.contains(`"medium":468`)
  restore(tab, doctored)
  expect tab.is_visible("That isn't a backup of this board, or its socks don't add up.")

  tab.store(:unsent, "factory", doctored)
  expect tab.has_text(css("main > .alert"), "The saved board couldn't be read")
}

test "a backup whose counts don't fit its cards is refused" {
  tab = open_tab("/")
  count_card(tab, "105", ["pairing"])
  saved = tab.stored(:unsent, "factory") else ""
  (right, wrong) = each((`"part":0`, `"part":7`), (`"good":{"small":257`, `"good":{"small":57`))
  restore(tab, saved.replace(right, wrong))
  expect tab.is_visible("That isn't a backup of this board, or its socks don't add up.")
  expect tab.stored(:unsent, "factory") == saved
}

test "some other program's JSON file isn't taken for a backup" {
  tab = open_tab("/")
  restore(tab, `{"name":"invoices","version":"1.0"}`)
  expect tab.is_visible("That isn't a backup of this board, or its socks don't add up.")
}

// The sample, as it's saved after one count, with this as the number of its next lot.
fn saved_with_next_lot(tab: BrowserTab, number: Int) -> Text {
  count_card(tab, "105", ["pairing"])
  saved = tab.stored(:unsent, "factory") else ""
  expect saved.contains(`"next_lot":109`)
  saved.replace(`"next_lot":109`, "\"next_lot\":{number}")
}

test "a lot is refused, with a reason, once a restored board's lot numbers have run out" {
  tab = open_tab("/")
  numbers_left = each(0, 1)
  restore(tab, saved_with_next_lot(tab, 1_000_000_000 - numbers_left))
  tab.click("Replace it")
  if numbers_left == 1 {
    for step in ["Plan knitting for Fjell & Fjord", "Start knitting"] { tab.click(step) }
  }

  tab.click("Plan knitting for Loja do Bolhão")
  expect tab.is_disabled("Start knitting")
  expect tab.has_text(css("dialog .alert"), "This board has run out of lot numbers")

  tab.reload()
  expect tab.count(css("main > .alert")) == 0 and not is_boarding(tab)
  expect tab.is_visible("Lot 999999999") == (numbers_left == 1)
}

test "a board that an earlier version saved with a lot number past a billion opens" {
  tab = open_tab("/")
  tab.store(:unsent, "factory", saved_with_next_lot(tab, 1_000_000_001))
  tab.reload()
  expect tab.count(css("main > .alert")) == 0 and not is_boarding(tab)
}
