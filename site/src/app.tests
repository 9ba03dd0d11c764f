// A test's clock starts on Monday 1 March 2027.
import test_tabs { css, open_tab, wait }

with test_tabs

test "the date moves on while the board is left open" {
  set_time_limit(120s)
  tab = open_tab("/")
  expect tab.texts(css(".today")) == ["Monday 1 March 2027"]
  wait(24h)
  expect tab.texts(css(".today")) == ["Tuesday 2 March 2027"]
}
