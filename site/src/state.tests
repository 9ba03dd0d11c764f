import test_tabs { css, open_tab, wait }
import ./views/helpers { add_order, take_steps }

with test_tabs

test "an order that the browser couldn't store isn't said to be saved" {
  tab = open_tab("/")
  tab.set_storage_full(true)
  add_order(tab, "Ana", "10")
  expect not tab.is_visible("Saved the order for Ana.")

  tab.set_storage_full(false)
  add_order(tab, "Rui", "10")
  expect tab.is_visible("Saved the order for Rui.")
  tab.reload()
  expect tab.count(css(".order")) == 7
}

const ways_to_save: List<Text> = [
  "Count Lot 105, Move to pairing",
  "History of Lot 106, Remove this lot, Remove it",
  "Undo",
  "Redo",
]

test "however the board is changed, it warns for just as long as its latest save has failed" {
  set_time_limit(120s)
  tab = open_tab("/")
  var is_full = each(false, true)
  for steps in ways_to_save {
    tab.set_storage_full(is_full)
    take_steps(tab, steps)
    expect tab.has_text(css(".toasts"), "couldn't be saved") == is_full
    wait(1m)
    expect tab.has_text(css("main"), "Download a backup before you close") == is_full
    is_full = not is_full
  }
}

test "a tab with unsaved changes goes on warning, and doesn't save over another tab's work" {
  (first, second) = (open_tab("/"), open_tab("/"))
  first.set_storage_full(true)
  add_order(first, "Ana", "10")
  first.set_storage_full(false)
  add_order(second, "Rui", "10")
  add_order(first, "Eva", "10")
  expect first.has_text(css("main"), "Download a backup before you close")
  second.reload()
  expect second.is_visible("Details for Rui")
}

test "a count in another tab doesn't throw away an order that's being typed" {
  (first, second) = (open_tab("/"), open_tab("/"))
  first.click("New order")
  first.type("Customer", "Ana")
  second.click("Count Lot 105")
  second.click("Move to pairing")
  expect first.count(css("dialog")) == 1

  first.type("Style", "Lace")
  first.type("39–42", "10")
  first.click("Save order")
  expect second.is_visible("Details for Ana")
  expect second.texts(css("[data-stage=pairing] h4")) == ["Lot 105", "Lot 108/2"]
}

// `outdating` has the steps that change what the form is about.
data Form { opening: Text, field: Text, entry: Text, outdating: Text }

const forms: List<Form> = [
  Form {
    opening: "Count Lot 105",
    field: "Rejected in 39–42",
    entry: "7",
    outdating: "Count Lot 105, Move to pairing",
  },
  Form {
    opening: "History of Lot 105, Correct the last count",
    field: "39–42",
    entry: "7",
    outdating: "Count Lot 105, Move to pairing",
  },
  Form {
    opening: "Rebook Lot 106",
    field: "Day",
    entry: "2027-03-10",
    outdating: "History of Lot 106, Remove this lot, Remove it",
  },
  Form {
    opening: "Plan knitting for Fjell & Fjord",
    field: "43–46",
    entry: "60",
    outdating: "Plan knitting for Fjell & Fjord, Start knitting",
  },
  Form {
    opening: "Details for Maison Lenoir, Edit order",
    field: "35–38",
    entry: "160",
    outdating: "Start your own, Replace it",
  },
  Form {
    opening: "Dye baths, Change the day of Bath 4",
    field: "Day",
    entry: "2027-03-10",
    outdating: "Count Lot 104, Move to boarding",
  },
]

test "a form keeps its entries until another tab changes what it's about, and then says why" {
  set_time_limit(120s)
  (first, second) = (open_tab("/"), open_tab("/"))
  form = forms[each(0..forms.size)]
  take_steps(first, form.opening)
  first.type(form.field, form.entry)
  for step in ["Details for Elétrico 28", "Close order", "Close it"] { second.click(step) }
  expect first.count(css("dialog")) == 1 and first.value(form.field) == form.entry

  take_steps(second, form.outdating)
  expect first.count(css("dialog")) == 0
  expect first.is_visible("Another tab changed what you had open, so it was closed without saving.")
}
