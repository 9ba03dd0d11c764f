// These fill the real storage of a browser, which holds about 5.2 million characters.
import json
import test_tabs { BrowserTab, css, open_tab }
import ./rules/factory { Factory }
import ./rules/fixtures { advance, medium, monday, order_of }
import ./views/helpers { restore }

with test_tabs

// Each order has one lot, and all but the last five are finished and closed.
fn backup_of(orders: Int) -> Text {
  var board = Factory()
  for id in 0..orders {
    lot = board.start_lot(
      board.add_order(order_of(medium(200))),
      medium(444),
      :new_bath(monday),
      monday,
    )
    if id >= orders - 5 { continue }
    advance(edit board, lot, [9, 8, 7, 6, 5])
    board.set_closed(id, true)
  }

  json.encode(board)
}

fn open_unreadable(text: Str) -> BrowserTab {
  tab = open_tab("/")
  tab.store(:unsent, "factory", text)
  tab.reload()
  expect tab.has_text(css("main > .alert"), "The saved board couldn't be read")
  tab
}

fn downloaded(tab: BrowserTab, item: Str = "Download the unreadable board") -> Text? {
  tab.click("More")
  if not tab.is_visible(item) {
    tab.press("escape")
    return none
  }

  tab.click(item)
  tab.downloads().last()?.text()
}

test "a large backup is saved over a large unreadable board, once the planner lets that go" {
  set_time_limit(5m)
  backup = backup_of(2000)
  cut = backup[..backup.size - 30]
  expect cut.size > 2_700_000
  tab = open_unreadable(cut)
  restore(tab, backup)
  tab.click("Replace it")
  expect tab.has_text(css("dialog"), "choose “Download the unreadable board” in the ⋯ menu")
  tab.click("Cancel")
  expect tab.stored(:unsent, "factory") == cut and downloaded(tab) == cut

  restore(tab, backup)
  for step in ["Replace it", "Delete it"] { tab.click(step) }
  tab.reload()
  expect tab.count(css("main > .alert")) == 0 and tab.stored(:unsent, "factory") == backup
}

test "a small board is saved over a large unreadable one, which is kept" {
  set_time_limit(120s)
  cut = `{"orders":[` + "x".repeat(2_800_000)
  tab = open_unreadable(cut)
  orders = each(0, 1)
  if orders == 0 { tab.click("Start your own") } else { restore(tab, backup_of(orders)) }
  tab.click("Replace it")
  tab.reload()
  expect tab.count(css("main > .alert")) == 0 and tab.count(css(".order")) == orders
  expect downloaded(tab) == cut
}
