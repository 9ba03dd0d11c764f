import test_tabs { css, open_tab }
import ./views/helpers { add_order }

with test_tabs

test "an order that the browser couldn't store isn't said to be saved" {
  tab = open_tab("/")
  tab.set_storage_full(true)
  add_order(tab, "Ana", "Lace", "10")
  expect not tab.is_visible("Saved the order for Ana.")

  tab.set_storage_full(false)
  add_order(tab, "Rui", "Lace", "10")
  expect tab.is_visible("Saved the order for Rui.")
  tab.reload()
  expect tab.count(css(".order")) == 7
}
