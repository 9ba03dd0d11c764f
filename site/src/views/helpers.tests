// What the page tests share.
import test_tabs { BrowserTab, css, open_tab, wait }

// Something on the card of the order whose customer's name starts this way.
pub fn in_order(customer: Str, selector: Str) -> Text {
  css(".order[aria-label^='{customer}'] {selector}")
}

// Enters an order that's all in the middle size.
pub fn add_order(tab: BrowserTab, customer: Str, style: Str, pairs: Str) {
  tab.click("New order")
  tab.type("Customer", customer)
  tab.type("Style", style)
  tab.type("39–42", pairs)
  tab.click("Save order")
}

// An empty board with orders A and B in the middle size, due on 12 March, each with its proposed
// lot.
pub fn open_two_orders(second_style: Str, second_colour: Str, second_pairs: Str) -> BrowserTab {
  tab = open_empty_board()
  start_order(tab, "A", "Atlantic navy", "200")
  start_order(tab, "B", second_colour, second_pairs, style: second_style)
  tab
}

pub fn open_empty_board() -> BrowserTab {
  tab = open_tab("/")
  tab.click("Start your own")
  tab.click("Replace it")
  tab
}

// Enters an order in the middle size that's due on 12 March, and opens its plan.
pub fn plan_order(tab: BrowserTab, customer: Str, colour: Str, pairs: Str, style: Str = "Rib") {
  tab.click("New order")
  tab.type("Customer", customer)
  tab.type("Style", style)
  tab.type("Colour", colour)
  tab.type("39–42", pairs)
  tab.type("Due", "2027-03-12")
  for step in ["Save order", "Plan knitting for {customer}"] { tab.click(step) }
}

pub fn start_order(tab: BrowserTab, customer: Str, colour: Str, pairs: Str, style: Str = "Rib") {
  plan_order(tab, customer, colour, pairs, style: style)
  tab.click("Start knitting")
}

pub fn set_lines(tab: BrowserTab, lines: Str) {
  tab.click("Losses & pace")
  tab.type("Knitting lines", lines)
  for step in ["Save pace", "Board"] { tab.click(step) }
}

// Lot 101 is A's and takes three days on the one line, and lot 102 is B's and takes one.
pub fn open_one_line() -> BrowserTab {
  tab = open_empty_board()
  set_lines(tab, "1")
  start_order(tab, "A", "Atlantic navy", "800")
  start_order(tab, "B", "Port wine", "270")
  tab
}

// The Knitting column from the top, with what each card says of its wait and its bath.
pub fn queue(tab: BrowserTab) -> List<Text> {
  tab.texts(css("[data-stage=knitting] h4"))
    .map(name => tab.texts(css("[aria-label='{name}'] :is(h4, .wait, .timing)")).join(" | "))
}

// The badges of the lots under Dye baths.
pub fn days_to_spare(tab: BrowserTab) -> List<Text> {
  tab.click("Dye baths")
  badges = tab.texts(css(".bath .badge"))
  tab.click("Board")
  badges
}

// Lots 101, of 444 socks, and 102, of 228, share Bath 1.
pub fn open_shared_bath() -> BrowserTab { open_two_orders("Rib", "Atlantic navy", "100") }

// Counts a lot into each of these stages, with no rejects.
pub fn move(tab: BrowserTab, lot: Int, stages: [Str]) {
  for stage in stages {
    tab.click("Count Lot {lot}")
    tab.click("Move to {stage}")
  }
}

// Closes the page, and opens it in a new tab this many days later.
pub fn come_back_after(tab: BrowserTab, days: Int) -> BrowserTab {
  tab.close()
  wait(24h * days)
  open_tab("/")
}

// The rows of the table that has this label, with a bar between their cells.
pub fn rows(tab: BrowserTab, label: Str) -> List<Text> {
  columns = tab.count(css("table[aria-label='{label}'] thead th"))
  cells = tab.texts(css("table[aria-label='{label}'] tbody tr > *"))
  cells.chunks(columns).map(row => row.join(" | "))
}

pub fn restore(tab: BrowserTab, backup: Str) {
  tab.add_file("backup.json", "application/json", backup.bytes)
  tab.click("More")
  tab.click("Restore a backup")
  tab.drop_files(css(".drop-zone"), ["backup.json"])
}
