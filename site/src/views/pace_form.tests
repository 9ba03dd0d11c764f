import test_tabs { open_tab }
import ./helpers { in_order }

with test_tabs

test "slower knitting makes an extra lot miss its bath, once that's saved" {
  tab = open_tab("/")
  tab.click("Losses & pace")
  tab.type("Knitting", "20")
  tab.click("Board")
  expect tab.has_text(in_order("Loja", ".advice"), "They'd catch Bath 3")

  // At this pace, 60 socks take three days in place of one.
  tab.click("Losses & pace")
  tab.type("Knitting", "20")
  tab.click("Save pace")
  tab.click("Board")
  expect tab.has_text(in_order("Loja", ".advice"), "They'd miss Bath 3 by 1 day.")
}
