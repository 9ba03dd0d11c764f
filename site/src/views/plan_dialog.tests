import test_tabs { css, open_tab, wait }
import ./helpers { in_order }

with test_tabs

test "the proposed lot covers the order, and nothing more is proposed" {
  tab = open_tab("/")
  tab.click("Plan knitting for Loja do Bolhão")
  expect ["35–38", "39–42", "43–46"].map(size => tab.value(size)) == ["", "48", "12"]
  expect tab.texts(css(".size-fields small"))
    == ["0 pairs needed", "18 pairs needed", "4 pairs needed"]
  expect tab.is_checked("Catch Bath 3 on Thu 4 Mar")
  tab.double_click("Start knitting")

  expect tab.texts(css("[data-stage=knitting] h4")) == ["Lot 106", "Lot 107/2", "Lot 109"]
  expect tab.texts(css("[aria-label='Lot 109'] dd")) == ["0", "48", "12"]
  expect tab.texts(in_order("Loja", ".figures")) == ["122 / 120", "244 / 240", "121 / 120"]
  expect not tab.is_visible("Plan knitting for Loja do Bolhão")
}

test "after a smaller lot, only the rest is proposed" {
  tab = open_tab("/")
  tab.click("Plan knitting for Loja do Bolhão")
  tab.type("39–42", "24")
  expect tab.is_visible("The order would still be 7 pairs short.")
  tab.click("Start knitting")
  expect tab.has_text(in_order("Loja", ".advice"), "Knit 24 socks.")
}

test "holding a bath moves it for the lot that was waiting too" {
  tab = open_tab("/")
  tab.click("Plan knitting for Fjell & Fjord")
  expect tab.is_checked("Hold Bath 4 until Wed 3 Mar")
  tab.click("Start knitting")
  expect tab.texts(css("[aria-label='Lot 104'] .timing")) == ["Bath 4 on Wed 3 Mar"]
  expect tab.texts(css("[aria-label='Lot 109'] .timing")) == ["Bath 4 on Wed 3 Mar"]
}

test "a new bath leaves the shared one alone, and can be put off until it's late" {
  tab = open_tab("/")
  tab.click("Plan knitting for Fjell & Fjord")
  tab.click("Book a new bath on Wed 3 Mar")
  tab.type(css("[type=range]"), "2")
  expect tab.texts(css(".choice .badge")) == ["Done Fri 5 Mar", "Done Tue 9 Mar"]
  tab.type(css("[type=range]"), "3")
  expect tab.texts(css(".choice .badge.danger")) == ["Done Wed 10 Mar, late"]

  tab.click("Start knitting")
  expect tab.texts(css("[aria-label='Lot 104'] .timing")) == ["Bath 4 on Tue 2 Mar"]
  expect tab.texts(css("[aria-label='Lot 109'] .timing")) == ["Bath 8 on Mon 8 Mar"]
  expect tab.texts(in_order("Fjell", ".badge")) == ["Running late"]
}

test "a lot that's too large to catch the bath says who would be made late" {
  tab = open_tab("/")
  tab.click("Plan knitting for Loja do Bolhão")

  // These 3,000 socks take five days to knit and three to close.
  tab.type("39–42", "2988")
  expect tab.texts(css(".race")) == ["They'd miss Bath 3 by 5 days."]
  expect tab.is_visible("This makes lots late for Loja do Bolhão, Harbour & Hemp.")
  expect tab.is_checked("Book a new bath on Thu 11 Mar")
}

test "the timeline puts each stage, the shared bath and the due date on their days" {
  set_time_limit(120s)
  tab = open_tab("/")
  wait(24h)
  tab.click("Plan knitting for Loja do Bolhão")
  expect tab.texts(css(".axis strong")) == ["2", "3", "4", "5", "8", "9", "10", "11"]

  marks = [
    "[data-step=knitting]", "[data-step=dyeing]", ".shared-bath", "[data-step=pairing]",
    ".deadline",
  ]
  expect marks.filter_map(mark => tab.attribute(css(".choice:first-of-type {mark}"), "style")) == [
    "left: 0%; width: 12.5%;",
    "left: 25%; width: 12.5%;",
    "left: 25%; width: 12.5%;",
    "left: 50%; width: 12.5%;",
    "left: 100%;",
  ]
}

test "an empty lot can't be started" {
  tab = open_tab("/")
  tab.click("Plan knitting for Fjell & Fjord")
  tab.type("43–46", "")
  expect tab.is_visible("Enter a number for at least one size.")
    and tab.is_disabled("Start knitting")
}

test "each way is drawn with its own bath" {
  tab = open_tab("/")
  tab.click("Plan knitting for Loja do Bolhão")
  start = "Knitting Mon 1 Mar, Toe closing Tue 2 Mar"
  expect [1, 2].map(row => tab.name_of(css(".choice:nth-of-type({row}) .track"))) == [
    "{start}, Dyeing Thu 4 Mar, Boarding Fri 5 Mar, Pairing Mon 8 Mar",
    "{start}, Dyeing Wed 3 Mar, Boarding Thu 4 Mar, Pairing Fri 5 Mar",
  ]
}

test "a lot that's planned for a bad week is judged by a bad week's losses" {
  tab = open_tab("/")
  tab.click("A bad week")
  tab.click("Plan knitting for Loja do Bolhão")
  expect tab.value("35–38") == "12"
  tab.type("35–38", "")
  expect tab.is_visible("The order would still be 1 pair short.")
}

test "holding a bath isn't offered once its day has gone" {
  tab = open_tab("/")
  for step in ["History of Lot 106", "Remove this lot", "Remove it"] { tab.click(step) }
  for step in ["History of Lot 105", "Take back the last count", "Take it back"] { tab.click(step) }
  for step in ["Details for Maison Lenoir", "Start a lot"] { tab.click(step) }
  tab.type("39–42", "24")
  expect tab.texts(css(".choice > strong")) == ["Book a new bath on Wed 3 Mar"]
}
