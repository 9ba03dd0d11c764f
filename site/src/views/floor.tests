import test_tabs { BrowserTab, css, open_tab, wait }
import ./helpers {
  days_to_spare, open_empty_board, open_one_line, queue, restore, set_lines, start_order,
}

with test_tabs

test "each column has its own lots and their total" {
  tab = open_tab("/")
  expect Stage.all.map(stage => tab.texts(css("[data-stage={stage.name}] h4")).join(", "))
    == ["Lot 106, Lot 107/2", "Lot 103, Lot 107", "Lot 104", "Lot 105", "Lot 108/2", "Lot 108"]
  expect tab.texts(css(".stage .total"))
    == ["312 socks", "1,628 socks", "740 socks", "565 socks", "248 socks", "318 socks"]
  expect tab.texts(css("[data-stage=dyeing] dd")) == ["138", "319", "283"]
  expect tab.texts(css(".lot:has(.badge) h4")) == ["Lot 106"]
}

fn column(stage: Stage) -> Text { css("[data-stage={stage.name}] ul") }

test "a drop on the next stage asks for a count, and the lot stays put if that's cancelled" {
  tab = open_tab("/")
  tab.resize(1440, 1000)
  tab.drag(css("h4", text: "Lot 105"), column(:pairing))
  expect tab.is_visible("Count Lot 105 out of boarding")
  tab.press("escape")
  expect tab.texts(css("[data-stage=boarding] h4")) == ["Lot 105"]

  tab.drag(css("h4", text: "Lot 105"), column(:pairing))
  tab.click("Move to pairing")
  expect tab.texts(css("[data-stage=pairing] h4")) == ["Lot 105", "Lot 108/2"]
}

test "a lot can't skip a stage or go back" {
  tab = open_tab("/")
  tab.resize(1440, 1000)
  tab.drag(css("h4", text: "Lot 104"), column(:pairing))
  expect tab.is_visible("Lot 104 has to go to boarding first.")
  tab.drag(css("h4", text: "Lot 104"), column(:knitting))
  expect tab.has_text(css(".toasts"), "Lots only move onward.")
  expect tab.count(css("dialog")) == 0
  expect tab.texts(css("[data-stage=dyeing] h4")) == ["Lot 104"]
}

test "Escape in the middle of a drag changes nothing" {
  tab = open_tab("/")
  tab.resize(1440, 1000)
  tab.point_at(css("h4", text: "Lot 104"), 5.0, 5.0)
  tab.pointer_down()
  tab.point_at(column(:boarding), 60.0, 200.0)
  tab.press("escape")
  tab.pointer_up()
  expect tab.count(css("dialog")) == 0
  expect tab.texts(css("[data-stage=dyeing] h4")) == ["Lot 104"]
}

test "the Extra badge is inside its card, and clear of its title and its handle" {
  tab = open_tab("/")
  tab.resize(each(360, 1280), 1000)
  tab.click("Count Lot 106")
  tab.type("Good in 35–38", "12")
  tab.click("Move to toe closing")
  for name in ["Lot 106", "Lot 106/2"] {
    card = tab.bounding_box(css("[aria-label='{name}']"))
    badge = tab.bounding_box(css("[aria-label='{name}'] .badge"))
    expect card.x <= badge.x and badge.x + badge.width <= card.x + card.width
    expect card.y <= badge.y and badge.y + badge.height <= card.y + card.height
    for other in [css("[aria-label='{name}'] h4"), "Move {name}"] {
      expect not badge.overlaps(tab.bounding_box(other))
    }
  }
}

test "six lots that were all covered are late once they have to share two lines" {
  set_time_limit(120s)
  tab = open_empty_board()
  for name in ["A", "B", "C", "D", "E", "F"] { start_order(tab, name, "270") }
  unlimited = List.filled_by(6, at => "Lot {101 + at} | Bath 1 on Wed 3 Mar")
  expect queue(tab) == unlimited and tab.count(css(".lines")) == 0

  set_lines(tab, "2")
  expect tab.texts(css(".lines")) == ["2 of 2 lines busy"]
  expect queue(tab) == [
    "Lot 101 | Bath 1 on Wed 3 Mar",
    "Lot 102 | Bath 1 on Wed 3 Mar",
    "Lot 103 | Waiting, starts Tue 2 Mar | 1 day late for Bath 1",
    "Lot 104 | Waiting, starts Tue 2 Mar | 1 day late for Bath 1",
    "Lot 105 | Waiting, starts Wed 3 Mar | 2 days late for Bath 1",
    "Lot 106 | Waiting, starts Wed 3 Mar | 2 days late for Bath 1",
  ]
  expect tab.texts(css(".order .badge")).join(", ")
    == "Covered, Covered" + ", Missing a bath".repeat(4)
  expect tab.texts(css(".order .figures")) == List.filled(6, "271 / 270")
  expect not tab.screen().contains("Plan knitting")

  tab.click("Undo")
  expect queue(tab) == unlimited and tab.texts(css(".order .badge")) == List.filled(6, "Covered")
}

test "a card keeps its line through a count and while it's overdue, and gets it back" {
  set_time_limit(120s)
  tab = open_one_line()
  wait(24h)
  tab.click("Count Lot 101")
  tab.type("Rejected in 39–42", "12")
  tab.type("Good in 39–42", "588")
  tab.click("Move to toe closing")
  expect queue(tab) == [
    "Lot 101/2 | Bath 1 on Mon 8 Mar",
    "Lot 102 | Waiting, starts Thu 4 Mar | Bath 2 on Mon 8 Mar",
  ]

  wait(72h)
  overdue: List<Text> = [
    "Lot 101/2 | 1 day late for Bath 1",
    "Lot 102 | Waiting, starts Mon 8 Mar | 2 days late for Bath 2",
  ]
  expect queue(tab) == overdue

  for step in ["Count Lot 101/2", "Move to toe closing"] { tab.click(step) }
  expect queue(tab) == ["Lot 102 | 1 day late for Bath 2"]

  for step in ["History of Lot 101", "Take back the last count", "Take it back"] { tab.click(step) }
  expect queue(tab) == overdue
}

test "a closed order gives up its line, and comes back at the bottom with the day that it had" {
  set_time_limit(120s)
  tab = open_one_line()
  wait(24h)
  for step in ["Details for A", "Close order", "Close it"] { tab.click(step) }
  expect queue(tab) == ["Lot 102 | Bath 2 on Mon 8 Mar"]
  expect days_to_spare(tab) == ["2 days to spare"]

  for step in ["Sock count", "Reopen A", "Board"] { tab.click(step) }
  expect queue(tab) == [
    "Lot 102 | Bath 2 on Mon 8 Mar",
    "Lot 101 | Waiting, starts Wed 3 Mar | 1 day late for Bath 1",
  ]

  set_lines(tab, "2")
  expect queue(tab) == ["Lot 102 | Bath 2 on Mon 8 Mar", "Lot 101 | Bath 1 on Mon 8 Mar"]
  expect tab.texts(css(".order .badge")) == ["Covered", "Covered"]
  expect tab.texts(css(".order .advice")) == List.filled(2, "It should be finished on Wed 10 Mar.")
}

const dragged: List<Text> = [
  "Lot 102 | Bath 2 on Mon 8 Mar",
  "Lot 101 | Waiting, starts Thu 4 Mar | 1 day late for Bath 1",
]

fn drag_102_to_the_top(tab: BrowserTab) {
  tab.point_at(css("h4", text: "Lot 102"), 5.0, 5.0)
  tab.pointer_down()
  tab.point_at(css("h4", text: "Lot 101"), 5.0, 5.0)
  tab.pointer_up()
}

test "a drag that makes a card late names it and asks, and the card keeps the days that it had" {
  set_time_limit(120s)
  tab = open_one_line()
  tab.resize(1440, 1000)
  expect tab.texts(css("[data-stage=knitting] dd")) == ["0", "1,776", "0", "0", "600", "0"]
  wait(48h)
  before: List<Text> = [
    "Lot 101 | Bath 1 on Mon 8 Mar",
    "Lot 102 | Waiting, starts Thu 4 Mar | Bath 2 on Mon 8 Mar",
  ]

  drag_102_to_the_top(tab)
  expect tab.is_visible("Lot 101 would be 1 day late for Bath 1.")
  tab.click("Cancel")
  expect queue(tab) == before

  drag_102_to_the_top(tab)
  tab.click("Move it")
  expect queue(tab) == dragged and days_to_spare(tab) == ["1 day late", "1 day to spare"]
  tab.click("Undo")
  expect queue(tab) == before
  tab.click("Redo")
  tab.reload()
  expect queue(tab) == dragged

  for step in ["More", "Download a backup", "More", "Start an empty board", "Replace it"] {
    tab.click(step)
  }

  restore(tab, tab.downloads()[0].text())
  tab.click("Replace it")
  expect queue(tab) == dragged and tab.texts(css(".lines")) == ["1 of 1 line busy"]
}

fn move_by_keys(tab: BrowserTab, name: Str, arrows: [Str]) {
  tab.press_in("Move {name}", "enter")
  for arrow in arrows { tab.press(arrow) }
  tab.press("enter")
}

test "the keys move a card too, and a move that makes nothing later doesn't ask" {
  set_time_limit(120s)
  tab = open_one_line()
  move_by_keys(tab, "Lot 101", ["down"])
  expect tab.is_visible("Lot 101 would be 1 day late for Bath 1.")
  tab.click("Move it")
  expect tab.texts(css("[data-stage=knitting] h4")) == ["Lot 102", "Lot 101"]

  move_by_keys(tab, "Lot 101", ["up"])
  expect tab.texts(css("[data-stage=knitting] h4")) == ["Lot 101", "Lot 102"]
  expect tab.count(css("dialog")) == 0 and tab.is_focused("Move Lot 101")
}

test "a card that's put back where it was, or moved at a later stage, changes nothing" {
  tab = open_tab("/")
  move_by_keys(tab, "Lot 106", ["down", "up"])
  move_by_keys(tab, "Lot 103", ["down"])
  expect tab.is_visible("Lots stay in the order that they were started.")
  expect tab.is_disabled("Undo")
}

test "a move isn't made if another tab changes the board while it's asking" {
  set_time_limit(120s)
  (first, second) = (open_one_line(), open_tab("/"))
  move_by_keys(first, "Lot 101", ["down"])
  set_lines(second, "2")
  first.click("Move it")
  expect first.is_visible("The board changed in another tab, so nothing was done.")
  expect second.texts(css("[data-stage=knitting] h4")) == ["Lot 101", "Lot 102"]
}
