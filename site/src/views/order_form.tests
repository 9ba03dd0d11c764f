import test_tabs { css, open_tab }
import ./helpers { add_order, in_order }

with test_tabs

test "a new order is offered a first lot that allows for its style's losses" {
  tab = open_tab("/")

  // Of 200 socks, lisle keeps 82.5%, so it takes 243. The factory keeps 89.1%, so it takes 225.
  add_order(tab, "Ana", " alfama  LISLE ", "100")
  add_order(tab, "Rui", "Lace", "100")
  expect tab.texts(in_order("Ana", "header small")) == ["Alfama lisle · Azulejo blue"]
  expect tab.texts(in_order("Ana", ".badge")) == ["Not started"]
  expect tab.texts(in_order("Ana", ".advice")) == ["Knit 252 socks. The order has no dye bath yet."]
  expect tab.has_text(in_order("Rui", ".advice"), "Knit 228 socks.")
}

test "a new order can share another's bath, and is warned if it can't be on time" {
  tab = open_tab("/")
  tab.click("New order")
  for (field, text) in [
    ("Customer", "Ana"), ("Style", "Lace"), ("Colour", "Atlantic navy"), ("35–38", "10"),
    ("Due", "2027-03-04"),
  ] {
    tab.type(field, text)
  }

  tab.click("Save order")
  expect tab.has_text(in_order("Ana", ".facts"), "Due Thu 4 Mar")
  expect tab.has_text(in_order("Ana", ".advice"), "They'd be finished after the due date.")
  tab.click("Plan knitting for Ana")
  expect tab.texts(css(".choice > strong"))
    == ["Join Bath 3 on Thu 4 Mar", "Book a new bath on Wed 3 Mar"]
}

test "a half-filled order says what it lacks, and is forgotten if it's cancelled" {
  tab = open_tab("/")
  tab.click("New order")
  tab.type("Customer", "Ana")
  tab.click("Save order")
  expect tab.is_visible("Name the customer and the style.")
  tab.type("Style", "Lace")
  expect tab.is_visible("Enter a number for at least one size.")

  tab.click("Cancel")
  expect tab.count(css(".order")) == 5
  tab.click("New order")
  expect tab.value("Customer") == ""
}

test "a style's capitals can be corrected" {
  tab = open_tab("/")
  add_order(tab, "Ana", "lACE", "10")
  for step in ["Details for Ana", "Edit order"] { tab.click(step) }
  tab.type("Style", "Lace")
  tab.click("Save order")
  expect tab.texts(in_order("Ana", "header small")) == ["Lace · Azulejo blue"]
}

test "an edited style is saved as it's typed, unless another order has that style" {
  set_time_limit(120s)
  tab = open_tab("/")
  add_order(tab, "Ana", "Lace", "10")
  for (typed, saved) in [
    ("LACE", "LACE"), ("évora lace", "évora lace"), (" Évora  Lace", "Évora Lace"),
    ("RIBEIRA RIB", "Ribeira rib"), ("ribeira rib", "Ribeira rib"), ("lace", "lace"),
  ] {
    for step in ["Details for Ana", "Edit order"] { tab.click(step) }
    tab.type("Style", typed)
    tab.click("Save order")
    expect tab.texts(in_order("Ana", "header small")) == ["{saved} · Azulejo blue"]
  }
}
