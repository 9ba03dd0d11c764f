// What the page tests share.
import test_tabs { BrowserTab, css }

// Something on the card of the order whose customer's name starts this way.
pub fn in_order(customer: Str, selector: Str) -> Text {
  css(".order[aria-label^='{customer}'] {selector}")
}

// Enters an order that's all in the middle size.
pub fn add_order(tab: BrowserTab, customer: Str, style: Str, pairs: Str) {
  tab.click("New order")
  tab.type("Customer", customer)
  tab.type("Style", style)
  tab.type("39–42", pairs)
  tab.click("Save order")
}

// The rows of the table that has this label, with a bar between their cells.
pub fn rows(tab: BrowserTab, label: Str) -> List<Text> {
  columns = tab.count(css("table[aria-label='{label}'] thead th"))
  cells = tab.texts(css("table[aria-label='{label}'] tbody tr > *"))
  cells.chunks(columns).map(row => row.join(" | "))
}
