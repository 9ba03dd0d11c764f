// Ways for the page tests to find things.
import test_tabs { css }

// Something on the card of the order whose customer's name starts this way.
pub fn in_order(customer: Str, selector: Str) -> Text {
  css(".order[aria-label^='{customer}'] {selector}")
}
