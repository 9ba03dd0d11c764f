import test_tabs { BrowserTab, css, open_blank_tab, open_tab, wait }
import ./helpers {
  days_to_spare, in_order, open_empty_board, plan_order, queue, set_lines, start_order,
}

with test_tabs

test "the proposed lot covers the order, and nothing more is proposed" {
  tab = open_tab("/")
  tab.click("Plan knitting for Loja do Bolhão")
  expect ["35–38", "39–42", "43–46"].map(size => tab.value(size)) == ["", "48", "12"]
  expect tab.texts(css(".size-fields small"))
    == ["0 pairs needed", "18 pairs needed", "4 pairs needed"]
  expect tab.is_checked("Catch Bath 3 on Thu 4 Mar")
  tab.double_click("Start knitting")

  expect tab.texts(css("[data-stage=knitting] h4")) == ["Lot 106", "Lot 107/2", "Lot 109"]
  expect tab.texts(css("[aria-label='Lot 109'] dd")) == ["0", "48", "12"]

  // In the largest size, the two lots should leave 233.5 and 10.9 socks, which are 244 together.
  expect tab.texts(in_order("Loja", ".figures")) == ["122 / 120", "244 / 240", "122 / 120"]
  expect not tab.is_visible("Plan knitting for Loja do Bolhão")
}

test "after a smaller lot, only the rest is proposed" {
  tab = open_tab("/")
  tab.click("Plan knitting for Loja do Bolhão")
  tab.type("39–42", "24")
  expect tab.is_visible("The order would still be 7 pairs short.")
  tab.click("Start knitting")
  expect tab.has_text(in_order("Loja", ".advice"), "Knit 24 socks.")
}

test "holding a bath moves it for the lot that was waiting too" {
  tab = open_tab("/")
  tab.click("Plan knitting for Fjell & Fjord")
  expect tab.is_checked("Hold Bath 4 until Wed 3 Mar")
  tab.click("Start knitting")
  expect tab.texts(css("[aria-label='Lot 104'] .timing")) == ["Bath 4 on Wed 3 Mar"]
  expect tab.texts(css("[aria-label='Lot 109'] .timing")) == ["Bath 4 on Wed 3 Mar"]
}

test "a new bath leaves the shared one alone, and can be put off until it's late" {
  tab = open_tab("/")
  tab.click("Plan knitting for Fjell & Fjord")
  tab.click("Book a new bath on Wed 3 Mar")
  tab.type(css("[type=range]"), "2")
  expect tab.texts(css(".choice .badge")) == ["Done Fri 5 Mar", "Done Tue 9 Mar"]
  tab.type(css("[type=range]"), "3")
  expect tab.texts(css(".choice .badge.danger")) == ["Done Wed 10 Mar, late"]

  tab.click("Start knitting")
  expect tab.texts(css("[aria-label='Lot 104'] .timing")) == ["Bath 4 on Tue 2 Mar"]
  expect tab.texts(css("[aria-label='Lot 109'] .timing")) == ["Bath 8 on Mon 8 Mar"]
  expect tab.texts(in_order("Fjell", ".badge")) == ["Running late"]
}

test "a lot that's too large to catch the bath says who would be made late" {
  tab = open_tab("/")
  tab.click("Plan knitting for Loja do Bolhão")

  // These 3,000 socks take five days to knit and three to close.
  tab.type("39–42", "2988")
  expect tab.texts(css(".race")) == ["They'd miss Bath 3 by 5 days."]
  expect tab.is_visible("This makes lots late for Loja do Bolhão, Harbour & Hemp.")
  expect tab.is_checked("Book a new bath on Thu 11 Mar")
}

test "the timeline puts each stage, the shared bath and the due date on their days" {
  set_time_limit(120s)
  tab = open_tab("/")
  wait(24h)
  tab.click("Plan knitting for Loja do Bolhão")
  expect tab.texts(css(".axis strong")) == ["2", "3", "4", "5", "8", "9", "10", "11"]

  marks = [
    "[data-step=knitting]", "[data-step=dyeing]", ".shared-bath", "[data-step=pairing]",
    ".deadline",
  ]
  expect marks.filter_map(mark => tab.attribute(css(".choice:first-of-type {mark}"), "style")) == [
    "left: 0%; width: 12.5%;",
    "left: 25%; width: 12.5%;",
    "left: 25%; width: 12.5%;",
    "left: 50%; width: 12.5%;",
    "left: 100%;",
  ]
}

test "an empty lot can't be started" {
  tab = open_tab("/")
  tab.click("Plan knitting for Fjell & Fjord")
  tab.type("43–46", "")
  expect tab.is_visible("Enter a number for at least one size.")
    and tab.is_disabled("Start knitting")
}

test "each way is drawn with its own bath" {
  tab = open_tab("/")
  tab.click("Plan knitting for Loja do Bolhão")
  start = "Knitting Mon 1 Mar, Toe closing Tue 2 Mar"
  expect [1, 2].map(row => tab.name_of(css(".choice:nth-of-type({row}) .track"))) == [
    "{start}, Dyeing Thu 4 Mar, Boarding Fri 5 Mar, Pairing Mon 8 Mar",
    "{start}, Dyeing Wed 3 Mar, Boarding Thu 4 Mar, Pairing Fri 5 Mar",
  ]
}

test "a lot that's planned for a bad week is judged by a bad week's losses" {
  tab = open_tab("/")
  tab.click("A bad week")
  tab.click("Plan knitting for Loja do Bolhão")
  expect tab.value("35–38") == "12"
  tab.type("35–38", "")
  expect tab.is_visible("The order would still be 1 pair short.")
}

test "holding a bath isn't offered once its day has gone" {
  tab = open_tab("/")
  for step in ["History of Lot 106", "Remove this lot", "Remove it"] { tab.click(step) }
  for step in ["History of Lot 105", "Take back the last count", "Take it back"] { tab.click(step) }
  for step in ["Details for Maison Lenoir", "Start a lot"] { tab.click(step) }
  tab.type("39–42", "24")
  expect tab.texts(css(".choice > strong")) == ["Book a new bath on Wed 3 Mar"]
}

fn ways(tab: BrowserTab) -> List<Text> { tab.texts(css(".choice > :is(strong, .badge)")) }

test "a lot that has to wait isn't offered a bath that it would miss, and its wait is drawn" {
  set_time_limit(120s)
  tab = open_empty_board()
  set_lines(tab, "2")
  start_order(tab, "A", "270")
  plan_order(tab, "B", "270")
  expect not tab.is_visible("Knit it first") and tab.count(css("[data-step=waiting]")) == 0
  tab.click("Start knitting")

  plan_order(tab, "C", "270")
  expect tab.is_checked("Wait its turn")
  expect ways(tab) == ["Book a new bath on Thu 4 Mar", "Done Mon 8 Mar"]
  expect tab.name_of(css(".track"))
    == "Waiting 1 day for a line, Knitting Tue 2 Mar, Toe closing Wed 3 Mar, "
      + "Dyeing Thu 4 Mar, Boarding Fri 5 Mar, Pairing Mon 8 Mar"
  expect ["waiting", "knitting"].filter_map(
    step => tab.attribute(css("[data-step={step}]"), "style")
  ) == ["left: 0%; width: 10%;", "left: 10%; width: 10%;"]

  tab.click("Knit it first")
  expect tab.is_checked("Join Bath 1 on Wed 3 Mar") and tab.count(css("[data-step=waiting]")) == 0
  for step in ["Wait its turn", "Start knitting"] { tab.click(step) }
  expect tab.is_visible("Queued 600 socks for C.")
  expect queue(tab) == [
    "Lot 101 | Bath 1 on Wed 3 Mar",
    "Lot 102 | Bath 1 on Wed 3 Mar",
    "Lot 103 | Waiting, starts Tue 2 Mar | Bath 2 on Thu 4 Mar",
  ]
  expect tab.texts(in_order("C", ":is(.badge, .advice)"))
    == ["Covered", "It should be finished on Mon 8 Mar."]
}

test "the sample's last line goes to one extra lot, and the next can go first at no cost" {
  tab = open_tab("/")
  expect tab.texts(css(".lines")) == ["2 of 3 lines busy"]
  for step in ["Plan knitting for Loja do Bolhão", "Start knitting"] { tab.click(step) }
  expect tab.texts(css(".lines")) == ["3 of 3 lines busy"]
  expect tab.texts(in_order("Fjell", ".advice"))
    == ["Knit 48 socks. They'd miss Bath 4 by 2 days. There's time to hold it."]

  tab.click("Plan knitting for Fjell & Fjord")
  expect ways(tab)[..2] == ["Hold Bath 4 until Thu 4 Mar", "Done Mon 8 Mar"]
  tab.click("Knit it first")
  expect ways(tab)[..2] == ["Hold Bath 4 until Wed 3 Mar", "Done Fri 5 Mar"]
  expect tab.count(css(".delays")) == 0

  tab.click("Start knitting")
  expect queue(tab) == [
    "Lot 110 | Bath 4 on Wed 3 Mar",
    "Lot 106 | Bath 6 on Wed 3 Mar",
    "Lot 107/2 | Bath 3 on Thu 4 Mar",
    "Lot 109 | Waiting, starts Tue 2 Mar | Bath 3 on Thu 4 Mar",
  ]
  expect days_to_spare(tab).last() == "No time to spare"
}

test "an extra lot that only catches its bath by going first says so, and names what it delays" {
  set_time_limit(120s)
  tab = open_empty_board()
  set_lines(tab, "1")
  plan_order(tab, "A", "200")
  tab.type("39–42", "300")
  for step in ["Start knitting", "Count Lot 101"] { tab.click(step) }
  tab.type("Rejected in 39–42", "6")
  tab.click("Move to toe closing")
  start_order(tab, "B", "800", colour: "Port wine")
  expect tab.texts(in_order("A", ".advice")) == [
    "Knit 144 socks. They'd miss Bath 1 by 3 days. There's time to hold it. "
      + "They'd catch it if knitted first.",
  ]

  tab.click("Dye baths")
  expect tab.texts(css(".bath :is(h3, .last-call)")) == [
    "Bath 1, Wed 3 Mar",
    "Only a lot that's knitted first can catch it.",
    "Bath 2, Mon 8 Mar",
    "A small lot can catch it if it starts by Thu 4 Mar.",
  ]

  for step in ["Board", "Plan knitting for A"] { tab.click(step) }
  expect tab.count(css(".delays")) == 0
  for step in ["Book a new bath on Mon 8 Mar", "Knit it first"] { tab.click(step) }
  expect tab.texts(css(".race")) == ["They'd catch Bath 1 with no time to spare."]
  expect tab.texts(css(".delays")) == ["Lot 102 would be 1 day late for Bath 2."]

  tab.click("Start knitting")
  expect tab.texts(in_order("A", ":is(.badge, .advice)"))
    == ["Covered", "That counts 144 extra socks underway. It should be finished on Fri 5 Mar."]
  expect queue(tab) == [
    "Lot 103 | Bath 1 on Wed 3 Mar",
    "Lot 102 | Waiting, starts Tue 2 Mar | 1 day late for Bath 2",
  ]
}

fn open_one_line_on_saturday() -> BrowserTab {
  // The days pass quickly while there's no page to wake up.
  _ = open_blank_tab()
  wait(120h)
  tab = open_empty_board()
  set_lines(tab, "1")
  tab
}

test "on a Saturday, the first lot starts on Monday and the one behind it on Tuesday" {
  set_time_limit(120s)
  tab = open_one_line_on_saturday()
  start_order(tab, "A", "270")
  start_order(tab, "B", "270", colour: "Port wine")
  expect tab.texts(css(".today")) == ["Saturday 6 March 2027"]
  expect queue(tab) == [
    "Lot 101 | Bath 1 on Wed 10 Mar",
    "Lot 102 | Waiting, starts Tue 9 Mar | Bath 2 on Thu 11 Mar",
  ]
  expect tab.texts(css(".order :is(.badge, .advice)")) == [
    "Covered",
    "It should be finished on Fri 12 Mar.",
    "Running late",
    "It should be finished on Mon 15 Mar.",
  ]
}

test "on a Saturday, a lot that's knitted first starts on Monday and puts the other back a day" {
  set_time_limit(120s)
  tab = open_one_line_on_saturday()
  start_order(tab, "A", "200")
  expect queue(tab) == ["Lot 101 | Bath 1 on Wed 10 Mar"]
  plan_order(tab, "B", "100", colour: "Port wine")
  expect tab.texts(css(".turn > :is(strong, small)"))
    == ["Wait its turn", "Starts Tue 9 Mar", "Knit it first", "Starts Mon 8 Mar"]
  expect ways(tab) == ["Book a new bath on Thu 11 Mar", "Done Mon 15 Mar, late"]

  tab.click("Knit it first")
  expect ways(tab) == ["Book a new bath on Wed 10 Mar", "Done Fri 12 Mar"]
  expect tab.texts(css(".delays")) == ["Lot 101 would be 1 day late for Bath 1."]
  tab.click("Start knitting")
  expect queue(tab)[1] == "Lot 101 | Waiting, starts Tue 9 Mar | 1 day late for Bath 1"
  expect tab.texts(in_order("B", ".badge")) == ["Covered"]
  expect tab.texts(in_order("A", ":is(.badge, .advice)"))
    == ["Missing a bath", "There are enough socks, but some need a later dye bath."]
}
