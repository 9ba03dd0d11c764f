import test_tabs { css, open_tab, wait }
import ./views/helpers { add_order }

with test_tabs

test "an order that the browser couldn't store isn't said to be saved" {
  tab = open_tab("/")
  tab.set_storage_full(true)
  add_order(tab, "Ana", "Lace", "10")
  expect not tab.is_visible("Saved the order for Ana.")

  tab.set_storage_full(false)
  add_order(tab, "Rui", "Lace", "10")
  expect tab.is_visible("Saved the order for Rui.")
  tab.reload()
  expect tab.count(css(".order")) == 7
}

const ways_to_save: List<List<Text>> = [
  ["Count Lot 105", "Move to pairing"],
  ["History of Lot 106", "Remove this lot", "Remove it"],
  ["Undo"],
  ["Redo"],
]

test "however the board is changed, it warns for just as long as its latest save has failed" {
  set_time_limit(120s)
  tab = open_tab("/")
  var is_full = each(false, true)
  for steps in ways_to_save {
    tab.set_storage_full(is_full)
    for step in steps { tab.click(step) }
    expect tab.has_text(css(".toasts"), "couldn't be saved") == is_full
    wait(1m)
    expect tab.has_text(css("main"), "Download a backup before you close") == is_full
    is_full = not is_full
  }
}

test "a count in another tab doesn't throw away an order that's being typed" {
  (first, second) = (open_tab("/"), open_tab("/"))
  first.click("New order")
  first.type("Customer", "Ana")
  second.click("Count Lot 105")
  second.click("Move to pairing")
  expect first.count(css("dialog")) == 1

  first.type("Style", "Lace")
  first.type("39–42", "10")
  first.click("Save order")
  expect second.is_visible("Details for Ana")
  expect second.texts(css("[data-stage=pairing] h4")) == ["Lot 105", "Lot 108/2"]
}
