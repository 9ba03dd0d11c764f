// What the page tests share.
import test_tabs { BrowserTab, css, open_tab }

// Something on the card of the order whose customer's name starts this way.
pub fn in_order(customer: Str, selector: Str) -> Text {
  css(".order[aria-label^='{customer}'] {selector}")
}

// Enters an order that's all in the middle size.
pub fn add_order(tab: BrowserTab, customer: Str, style: Str, pairs: Str) {
  tab.click("New order")
  tab.type("Customer", customer)
  tab.type("Style", style)
  tab.type("39–42", pairs)
  tab.click("Save order")
}

// An empty board with orders A and B in the middle size, due on 12 March, each with its proposed
// lot.
pub fn open_two_orders(second_style: Str, second_colour: Str, second_pairs: Str) -> BrowserTab {
  tab = open_tab("/")
  tab.click("Start your own")
  tab.click("Replace it")
  for (customer, style, colour, pairs) in [
    ("A", "Rib", "Atlantic navy", "200"),
    ("B", second_style, second_colour, second_pairs),
  ] {
    tab.click("New order")
    tab.type("Customer", customer)
    tab.type("Style", style)
    tab.type("Colour", colour)
    tab.type("39–42", pairs)
    tab.type("Due", "2027-03-12")
    for step in ["Save order", "Plan knitting for {customer}", "Start knitting"] { tab.click(step) }
  }

  tab
}

// Lots 101, of 444 socks, and 102, of 228, share Bath 1.
pub fn open_shared_bath() -> BrowserTab { open_two_orders("Rib", "Atlantic navy", "100") }

// Counts a lot into each of these stages, with no rejects.
pub fn move(tab: BrowserTab, lot: Int, stages: [Str]) {
  for stage in stages {
    tab.click("Count Lot {lot}")
    tab.click("Move to {stage}")
  }
}

// The rows of the table that has this label, with a bar between their cells.
pub fn rows(tab: BrowserTab, label: Str) -> List<Text> {
  columns = tab.count(css("table[aria-label='{label}'] thead th"))
  cells = tab.texts(css("table[aria-label='{label}'] tbody tr > *"))
  cells.chunks(columns).map(row => row.join(" | "))
}
