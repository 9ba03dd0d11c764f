import json
import test_tabs { BrowserTab, css, open_tab }
import ./rules/factory { Factory, Order }
import ./rules/fixtures { advance, medium, monday, order_of }
import ./views/helpers { add_order, count_card, is_boarding, restore, take_steps }

with test_tabs

const cut_short = `{"orders":[{"customer":"Ana"`

fn open_unreadable(text: Str) -> BrowserTab {
  tab = open_tab("/")
  tab.store(:unsent, "factory", text)
  tab.reload()
  expect tab.has_text(css("main > .alert"), "The saved board couldn't be read")
  tab
}

// The unreadable boards that the menu gives.
fn downloaded(tab: BrowserTab) -> List<Text> {
  earlier = tab.downloads().size
  tab.click("More")
  if tab.is_visible("Download the unreadable board") {
    tab.click("Download the unreadable board")
  } else {
    tab.press("escape")
  }

  tab.downloads()[earlier..].map(file => file.text())
}

test "a backup of a board that can't be read has that board, and not the sample" {
  tab = open_unreadable(cut_short)
  tab.click("More")
  tab.click("Download a backup")
  expect tab.downloads()[0].text() == cut_short
}

test "if a save over an unreadable board fails, the backup has the work that wasn't saved" {
  tab = open_unreadable(cut_short)
  tab.set_storage_full(true)
  add_order(tab, "Rui", "10")
  for step in ["Save over it", "More", "Download a backup"] { tab.click(step) }
  expect Factory.from_saved(tab.downloads()[0].text())?.orders.last()?.customer == "Rui"
  expect tab.stored(:unsent, "factory") == cut_short
}

test "a count on the sample only replaces an unreadable board if the planner agrees" {
  tab = open_unreadable(cut_short)
  count_card(tab, "105", ["pairing"])
  expect tab.is_visible("Save over your board?")
  tab.press("escape")
  expect tab.stored(:unsent, "factory") == cut_short

  tab.click("Move to pairing")
  tab.click("Save over it")
  expect not is_boarding(tab) and tab.count(css("main > .alert")) == 0
  expect tab.stored(:unsent, "factory.unread") == cut_short

  add_order(tab, "Ana", "10")
  tab.reload()
  expect not is_boarding(tab) and tab.count(css(".order")) == 6
}

test "a change that has its own question says that it replaces an unreadable board" {
  tab = open_unreadable(cut_short)
  tab.click("Start your own")
  expect tab.screen().contains("The saved board that couldn't be read will be replaced.")
  tab.click("Replace it")
  expect tab.count(css(".order")) == 0
}

test "whatever couldn't be read can be downloaded as it was, after any kind of save over it" {
  set_time_limit(120s)
  (text, steps) = each(
    (cut_short, "Count Lot 105, Move to pairing, Save over it"),
    (` {"encomendas": ["Bolhão"]} `, "Start your own, Replace it"),
    ("null", "History of Lot 106, Remove this lot, Remove it"),
  )

  tab = open_tab("/")
  tab.click("More")
  expect not tab.is_visible("Download the unreadable board")
  tab.press("escape")

  tab.store(:unsent, "factory", text)
  take_steps(tab, steps)
  for _ in 1..=2 {
    tab.click("More")
    tab.click("Download the unreadable board")
    tab.reload()
  }

  expect tab.downloads().map(file => file.text()) == [text, text]
}

test "the sample isn't offered while it's standing in for an unreadable board" {
  tab = open_tab("/")
  tab.click("More")
  expect tab.is_visible("Load the sample")
  tab.store(:unsent, "factory", cut_short)
  expect tab.is_visible("Download a backup") and not tab.is_visible("Load the sample")
}

// The board looks the same before and after here, since it's the sample.
test "neither Redo nor an earlier question replaces a board that has become unreadable" {
  tab = open_tab("/")
  count_card(tab, "105", ["pairing"])
  tab.click("Undo")
  tab.click("Start your own")
  tab.store(:unsent, "factory", cut_short)
  tab.click("Replace it")
  expect tab.is_disabled("Redo")
  tab.press("ctrl+shift+z")
  expect tab.stored(:unsent, "factory") == cut_short
}

// From here on, the tests fill the real storage of a browser, which holds about this many
// characters.
const storage_size = 5_200_000

// Each order has one lot, and all but the last five are finished and closed.
fn backup_of(orders: Int) -> Text {
  var board = Factory()
  for id in 0..orders {
    lot = board.start_lot(
      board.add_order(order_of(medium(200))),
      medium(444),
      :new_bath(monday),
      monday,
    )
    if id >= orders - 5 { continue }
    advance(edit board, lot, [9, 8, 7, 6, 5])
    board.set_closed(id, true)
  }

  json.encode(board)
}

// A board of about this many characters, nearly all of which are a closed order's customer.
fn board_of(size: Int) -> Text {
  var board = Factory()
  board.add_order(Order { ..order_of(medium(1)), customer: "é".repeat(size), is_closed: true })
  json.encode(board)
}

test "a large backup is saved over a large unreadable board, once the planner lets that go" {
  set_time_limit(5m)
  backup = backup_of(2000)
  cut = backup[..backup.size - 30]
  expect cut.size > 2_700_000
  tab = open_unreadable(cut)
  restore(tab, backup)
  tab.click("Replace it")
  expect tab.has_text(css("dialog"), "choose “Download the unreadable board” in the ⋯ menu")
  tab.click("Cancel")
  expect tab.stored(:unsent, "factory") == cut and downloaded(tab) == [cut]

  restore(tab, backup)
  for step in ["Replace it", "Delete it"] { tab.click(step) }
  tab.reload()
  expect tab.count(css("main > .alert")) == 0 and tab.stored(:unsent, "factory") == backup
}

test "after the planner keeps an unreadable board, the next change asks both questions again" {
  set_time_limit(120s)
  var board = Factory.from_saved(board_of(2_800_000)) else panic("it can't be read")
  board.start_lot(board.add_order(order_of(medium(200))), medium(444), :new_bath(monday), monday)
  tab = open_unreadable("x".repeat(2_800_000))
  restore(tab, json.encode(board))
  tab.click("Replace it")
  expect tab.is_visible("Delete the unreadable board?")
  tab.click("Cancel")
  expect tab.is_visible("The saved board couldn't be read, and hasn't been saved over.")

  count_card(tab, "101", ["toe closing"])
  expect tab.is_visible("Save over your board?")
  expect tab.is_visible(
    "This board has yet to be saved. The saved board that couldn't be read will be replaced."
  )
  tab.click("Save over it")
  expect tab.is_visible("Delete the unreadable board?")
  tab.click("Delete it")
  tab.reload()
  expect tab.texts(css("[data-stage=toe_closing] h4")) == ["Lot 101"]
  expect tab.count(css("main > .alert")) == 0 and downloaded(tab).is_empty()
}

test "a small board is saved over a large unreadable one, which is kept" {
  set_time_limit(120s)
  cut = `{"orders":[` + "x".repeat(2_800_000)
  tab = open_unreadable(cut)
  orders = each(0, 1)
  if orders == 0 { tab.click("Start your own") } else { restore(tab, backup_of(orders)) }
  tab.click("Replace it")
  tab.reload()
  expect tab.count(css("main > .alert")) == 0 and tab.count(css(".order")) == orders
  expect downloaded(tab) == [cut]
}

// The second board meets the unreadable text wherever the first has left it.
test "a board saves if it fits by itself, and unreadable text only goes if it must and may" {
  set_time_limit(120s)
  (damaged, sizes) = each(
    (100, [100, 4_000_000]),
    (2_000_000, [4_000_000, 100]),
    (2_000_000, [3_000_000, 4_000_000]),
    (4_000_000, [100, 2_000_000]),
    (4_000_000, [6_000_000, 100]),
    (2_000_000, [100, 6_000_000]),
  )
  agrees = each(false, true)
  var unreadable: List<Text> = ["ç".repeat(damaged)]
  tab = open_unreadable(unreadable[0])
  for size in sizes {
    board = board_of(size)
    restore(tab, board)
    tab.click("Replace it")
    fits = size < storage_size
    is_in_the_way = fits and not unreadable.is_empty() and size + damaged > storage_size
    expect tab.is_visible("Delete it") == is_in_the_way
    if is_in_the_way {
      tab.click(if agrees { "Delete it" } else { "Cancel" })
    }

    if is_in_the_way and agrees { unreadable.clear() }

    is_saved = fits and (agrees or not is_in_the_way)
    expect tab.has_text(css("main"), "your latest changes aren't saved") != is_saved
    tab.reload()
    expect (tab.stored(:unsent, "factory") == board) == is_saved
    expect downloaded(tab) == unreadable
  }
}

test "Undo asks too, if the board that it goes back to needs the room" {
  set_time_limit(120s)
  tab = open_tab("/")
  board = board_of(3_000_000)
  restore(tab, board)
  for step in ["Replace it", "More", "Start an empty board", "Replace it"] { tab.click(step) }
  tab.store(:unsent, "factory.unread", "x".repeat(3_000_000))
  for step in ["Undo", "Delete it"] { tab.click(step) }
  expect tab.stored(:unsent, "factory") == board
}

test "every board that couldn't be read can be downloaded, and only one that's in the way goes" {
  set_time_limit(120s)
  texts = ["x".repeat(3_000_000)] + List.filled_by(3, at => "damaged {at}")
  tab = open_tab("/")
  for text in texts {
    tab.store(:unsent, "factory", text)
    for step in ["More", "Start an empty board", "Replace it"] { tab.click(step) }
  }

  expect downloaded(tab).sorted() == texts.sorted()
  restore(tab, board_of(3_000_000))
  for step in ["Replace it", "Delete it"] { tab.click(step) }
  tab.reload()
  expect downloaded(tab).sorted() == texts[1..].sorted()
}

test "a board that another tab has saved since is never taken for the unreadable one" {
  set_time_limit(120s)
  tab = open_unreadable("x".repeat(3_000_000))
  other = board_of(100)
  restore(tab, board_of(3_000_000))
  tab.click("Replace it")
  is_asking = each(false, true)
  if not is_asking { tab.click("Cancel") }
  tab.store(:unsent, "factory", other)
  if is_asking {
    tab.click("Delete it")
  } else {
    restore(tab, board_of(200))
    tab.click("Replace it")
  }

  expect tab.stored(:unsent, "factory") == other
}

test "a double click on the first question doesn't answer the second" {
  set_time_limit(120s)
  cut = "x".repeat(3_000_000)
  tab = open_unreadable(cut)
  restore(tab, board_of(3_000_000))
  tab.double_click("Replace it")
  expect tab.is_visible("Delete it") and tab.stored(:unsent, "factory") == cut
}

test "a board that's damaged while it's showing can be replaced with its own backup" {
  set_time_limit(120s)
  board = board_of(each(100, 3_000_000))
  tab = open_tab("/")
  restore(tab, board)
  tab.click("Replace it")
  tab.store(:unsent, "factory", board[..board.size - 30])
  restore(tab, board)
  tab.click("Replace it")
  if board.size > 1000 { tab.click("Delete it") }
  expect tab.count(css("main > .alert")) == 0 and tab.stored(:unsent, "factory") == board
  expect not tab.has_text(css(".toasts"), "couldn't be saved")
}
