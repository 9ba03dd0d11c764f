import test_tabs { css, open_tab }
import ./helpers { in_order, open_empty_board, set_lines }

with test_tabs

test "slower knitting makes an extra lot miss its bath, once that's saved" {
  tab = open_tab("/")
  tab.click("Losses & pace")
  tab.type("Knitting", "20")
  tab.click("Board")
  expect tab.has_text(in_order("Loja", ".advice"), "They'd catch Bath 3")

  // At this pace, 60 socks take three days in place of one.
  tab.click("Losses & pace")
  tab.type("Knitting", "20")
  tab.click("Save pace")
  tab.click("Board")
  expect tab.has_text(in_order("Loja", ".advice"), "They'd miss Bath 3 by 1 day.")
}

test "lines of 0, 100 and 1.5 are refused, whether or not there was a number before" {
  tab = open_empty_board()
  before = each("", "99")
  if before != "" { set_lines(tab, before) }
  tab.click("Losses & pace")
  refusal = "Enter 1 to 99 whole lines, or leave that blank."
  expect not tab.is_visible(refusal)
  tab.type("Knitting", "500")
  for lines in ["0", "100", "1.5"] {
    tab.type("Knitting lines", lines)
    expect tab.is_visible(refusal)
    tab.click("Save pace")
  }

  tab.reload()
  tab.click("Losses & pace")
  expect (tab.value("Knitting"), tab.value("Knitting lines")) == ("600", before)
}

test "the number of lines is saved, and can be made blank again" {
  tab = open_empty_board()
  set_lines(tab, "1")
  tab.reload()
  expect tab.texts(css(".lines")) == ["0 of 1 line busy"]
  set_lines(tab, "")
  expect tab.count(css(".lines")) == 0
}
