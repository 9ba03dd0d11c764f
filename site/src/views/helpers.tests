// What the page tests share. An order that's entered here is all in the middle size.
import test_tabs { BrowserTab, css, open_tab, wait }

// Steps are parted by commas. Each is a click, or else "FIELD = TEXT".
pub fn take_steps(tab: BrowserTab, steps: Str) {
  for step in steps.split_text(", ") {
    (target, text) = step.cut_text(" = ")
    if text is some(entry) { tab.type(target, entry) } else { tab.click(target) }
  }
}

// A colour or a due day that isn't given is left as the form has it.
pub fn add_order(
  tab: BrowserTab,
  customer: Str,
  pairs: Str,
  style: Str = "Lace",
  colour: Str? = none,
  due: Str? = none,
) {
  tab.click("New order")
  tab.type("Customer", customer)
  tab.type("Style", style)
  if colour is some(label) { tab.type("Colour", label) }
  tab.type("39–42", pairs)
  if due is some(date) { tab.type("Due", date) }
  tab.click("Save order")
}

// Opens an order's form and takes these steps in it, which may end with "Save order".
pub fn edit_order(tab: BrowserTab, customer: Str, steps: Str) {
  take_steps(tab, "Details for {customer}, Edit order, {steps}")
}

// Adds an order that's due on 12 March, and opens its plan.
pub fn plan_order(
  tab: BrowserTab,
  customer: Str,
  pairs: Str,
  style: Str = "Rib",
  colour: Str = "Atlantic navy",
) {
  add_order(tab, customer, pairs, style: style, colour: colour, due: "2027-03-12")
  tab.click("Plan knitting for {customer}")
}

// Adds such an order, and starts its proposed lot in the recommended way.
pub fn start_order(
  tab: BrowserTab,
  customer: Str,
  pairs: Str,
  style: Str = "Rib",
  colour: Str = "Atlantic navy",
) {
  plan_order(tab, customer, pairs, style: style, colour: colour)
  tab.click("Start knitting")
}

// Counts a card, such as "101/2", into each of these stages. `good` and `rejected` are typed for
// the middle size, and without them every sock is good.
pub fn count_card(
  tab: BrowserTab,
  card: Str,
  stages: [Str],
  good: Str? = none,
  rejected: Str? = none,
) {
  for stage in stages {
    tab.click("Count Lot {card}")
    if good is some(socks) { tab.type("Good in 39–42", socks) }
    if rejected is some(socks) { tab.type("Rejected in 39–42", socks) }
    tab.click(if good == "0" { "Save count" } else { "Move to {stage}" })
  }
}

pub fn set_lines(tab: BrowserTab, lines: Str) {
  tab.click("Losses & pace")
  tab.type("Knitting lines", lines)
  for step in ["Save pace", "Board"] { tab.click(step) }
}

pub fn restore(tab: BrowserTab, backup: Str) {
  tab.add_file("backup.json", "application/json", backup.bytes)
  tab.click("More")
  tab.click("Restore a backup")
  tab.drop_files(css(".drop-zone"), ["backup.json"])
}

// Closes the page, and opens it in a new tab this many days later.
pub fn come_back_after(tab: BrowserTab, days: Int) -> BrowserTab {
  tab.close()
  wait(24h * days)
  open_tab("/")
}

pub fn open_empty_board() -> BrowserTab {
  tab = open_tab("/")
  tab.click("Start your own")
  tab.click("Replace it")
  tab
}

// Lot 101 is A's, and has 444 socks on Bath 1, on Wednesday.
pub fn open_one_order() -> BrowserTab {
  tab = open_empty_board()
  start_order(tab, "A", "200")
  tab
}

// Lot 101 is A's, and lot 102 is B's, which is the order that's described here.
pub fn open_two_orders(
  pairs: Str,
  style: Str = "Rib",
  colour: Str = "Atlantic navy",
) -> BrowserTab {
  tab = open_one_order()
  start_order(tab, "B", pairs, style: style, colour: colour)
  tab
}

// Lots 101, of 444 socks, and 102, of 228, share Bath 1.
pub fn open_shared_bath() -> BrowserTab { open_two_orders("100") }

// Lot 101 is A's and takes three days on the one line, and lot 102 is B's and takes one.
pub fn open_one_line() -> BrowserTab {
  tab = open_empty_board()
  set_lines(tab, "1")
  start_order(tab, "A", "800")
  start_order(tab, "B", "270", colour: "Port wine")
  tab
}

// Something on the card of the order whose customer's name starts this way.
pub fn in_order(customer: Str, selector: Str) -> Text {
  css(".order[aria-label^='{customer}'] {selector}")
}

// The Knitting column from the top, with what each card says of its wait and its bath.
pub fn queue(tab: BrowserTab) -> List<Text> {
  tab.texts(css("[data-stage=knitting] h4"))
    .map(name => tab.texts(css("[aria-label='{name}'] :is(h4, .wait, .timing)")).join(" | "))
}

// The badges of the lots under Dye baths.
pub fn days_to_spare(tab: BrowserTab) -> List<Text> {
  tab.click("Dye baths")
  badges = tab.texts(css(".bath .badge"))
  tab.click("Board")
  badges
}

// The rows of the table that has this label, with a bar between their cells.
pub fn rows(tab: BrowserTab, label: Str) -> List<Text> {
  columns = tab.count(css("table[aria-label='{label}'] thead th"))
  cells = tab.texts(css("table[aria-label='{label}'] tbody tr > *"))
  cells.chunks(columns).map(row => row.join(" | "))
}

// Whether the sample's lot 105 is where it starts, and so has yet to be counted.
pub fn is_boarding(tab: BrowserTab) -> Bool {
  tab.texts(css("[data-stage=boarding] h4")) == ["Lot 105"]
}
