import test_tabs { css, open_tab }

with test_tabs

test "each column has its own lots and their total" {
  tab = open_tab("/")
  expect Stage.all.map(stage => tab.texts(css("[data-stage={stage.name}] h4")).join(", "))
    == ["Lot 106, Lot 107/2", "Lot 103, Lot 107", "Lot 104", "Lot 105", "Lot 108/2", "Lot 108"]
  expect tab.texts(css(".stage .total"))
    == ["312 socks", "1,628 socks", "740 socks", "565 socks", "248 socks", "318 socks"]
  expect tab.texts(css("[data-stage=dyeing] dd")) == ["138", "319", "283"]
  expect tab.texts(css(".lot:has(.badge) h4")) == ["Lot 106"]
}

fn column(stage: Stage) -> Text { css("[data-stage={stage.name}] ul") }

test "a drop on the next stage asks for a count, and the lot stays put if that's cancelled" {
  tab = open_tab("/")
  tab.resize(1440, 1000)
  tab.drag(css("h4", text: "Lot 105"), column(:pairing))
  expect tab.is_visible("Count Lot 105 out of boarding")
  tab.press("escape")
  expect tab.texts(css("[data-stage=boarding] h4")) == ["Lot 105"]

  tab.drag(css("h4", text: "Lot 105"), column(:pairing))
  tab.click("Move to pairing")
  expect tab.texts(css("[data-stage=pairing] h4")) == ["Lot 105", "Lot 108/2"]
}

test "a lot can't skip a stage or go back" {
  tab = open_tab("/")
  tab.resize(1440, 1000)
  tab.drag(css("h4", text: "Lot 104"), column(:pairing))
  expect tab.is_visible("Lot 104 has to go to boarding first.")
  tab.drag(css("h4", text: "Lot 104"), column(:knitting))
  expect tab.has_text(css(".toasts"), "Lots only move onward.")
  expect tab.count(css("dialog")) == 0
  expect tab.texts(css("[data-stage=dyeing] h4")) == ["Lot 104"]
}

test "Escape in the middle of a drag changes nothing" {
  tab = open_tab("/")
  tab.resize(1440, 1000)
  tab.point_at(css("h4", text: "Lot 104"), 5.0, 5.0)
  tab.pointer_down()
  tab.point_at(column(:boarding), 60.0, 200.0)
  tab.press("escape")
  tab.pointer_up()
  expect tab.count(css("dialog")) == 0
  expect tab.texts(css("[data-stage=dyeing] h4")) == ["Lot 104"]
}

test "the Extra badge is inside its card, and clear of its title and its handle" {
  tab = open_tab("/")
  tab.resize(each(360, 1280), 1000)
  tab.click("Count Lot 106")
  tab.type("Good in 35–38", "12")
  tab.click("Move to toe closing")
  for name in ["Lot 106", "Lot 106/2"] {
    card = tab.bounding_box(css("[aria-label='{name}']"))
    badge = tab.bounding_box(css("[aria-label='{name}'] .badge"))
    expect card.x <= badge.x and badge.x + badge.width <= card.x + card.width
    expect card.y <= badge.y and badge.y + badge.height <= card.y + card.height
    for other in [css("[aria-label='{name}'] h4"), "Move {name}"] {
      expect not badge.overlaps(tab.bounding_box(other))
    }
  }
}
