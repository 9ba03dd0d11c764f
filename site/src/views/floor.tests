import test_tabs { css, open_tab }

with test_tabs

test "each column has its own lots and their total" {
  tab = open_tab("/")
  expect Stage.all.map(stage => tab.texts(css("[data-stage={stage.name}] h4")).join(", "))
    == ["Lot 106, Lot 107/2", "Lot 103, Lot 107", "Lot 104", "Lot 105", "Lot 108/2", "Lot 108"]
  expect tab.texts(css(".stage .total"))
    == ["312 socks", "1,628 socks", "740 socks", "565 socks", "248 socks", "318 socks"]
  expect tab.texts(css("[data-stage=dyeing] dd")) == ["138", "319", "283"]
  expect tab.texts(css(".lot:has(.badge) h4")) == ["Lot 106"]
}
