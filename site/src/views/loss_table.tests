import test_tabs { open_tab }
import ./helpers { rows }

with test_tabs

test "each style has its loss at each stage, and the worst is first" {
  tab = open_tab("/")
  tab.click("Losses & pace")
  expect rows(tab, "Losses")[..2] == [
    "Alfama lisle | 3.3% 22 of 672 | 1.7% 11 of 650 | 11.6% 74 of 639 | 0.8% all styles | 1.1% all styles | 825",
    "Estrela hiker | 3.6% 70 of 1,956 | 3.7% 69 of 1,886 | 2.7% 29 of 1,077 | 1.0% 11 of 1,048 | 1.4% 14 of 1,037 | 882",
  ]
}
