import test_tabs { BrowserTab, css, open_tab }
import ./helpers { come_back_after, count_card, open_shared_bath, take_steps }

with test_tabs

test "the good count follows the rejects, and a count outlasts a reload" {
  tab = open_tab("/")
  tab.click("Count Lot 105")
  tab.type("Rejected in 39–42", "7")
  expect tab.value("Good in 39–42") == "280"
  tab.click("Move to pairing")
  expect tab.is_visible("Lot 105: 558 good, 7 rejected.")

  tab.reload()
  expect tab.texts(css("[data-stage=pairing] [aria-label='Lot 105'] dd")) == ["278", "280", "0"]
}

test "a good count that was typed is kept, and the rest stay behind on a new card" {
  tab = open_tab("/")
  tab.click("Count Lot 105")
  tab.type("Good in 35–38", "200")
  tab.type("Rejected in 35–38", "3")
  expect tab.texts(css(".staying")) == ["75", "0"]
  tab.click("Move to pairing")
  expect tab.texts(css("[data-stage=boarding] h4")) == ["Lot 105/2"]
  expect tab.texts(css("[data-stage=boarding] dd")) == ["75", "0", "0"]
}

test "a count of too many socks, or of none, can't be saved" {
  tab = open_tab("/")
  tab.click("Count Lot 106")
  tab.type("Good in 39–42", "36")
  tab.type("Rejected in 39–42", "2")
  expect tab.texts(css(".staying")) == ["0", "2 too many"]
  expect tab.is_visible("That's more socks than there are in size 39–42.")
  expect tab.is_disabled("Move to toe closing")

  for field in ["Good in 35–38", "Good in 39–42", "Rejected in 39–42"] { tab.type(field, "") }
  expect tab.is_visible("Count at least one sock.") and tab.is_disabled("Save count")
}

test "a reject count that isn't a whole number isn't taken for zero" {
  tab = open_tab("/")
  tab.click("Count Lot 105")
  tab.type("Rejected in 35–38", each("-3", "2.5", "1o"))
  tab.click("Move to pairing")
  expect tab.is_visible("Count Lot 105 out of boarding")
  tab.click("Cancel")
  expect tab.texts(css("[data-stage=boarding] h4")) == ["Lot 105"]
}

test "the dialog says what a count will do to its order" {
  tab = open_tab("/")
  tab.click("Count Lot 108/2")
  tab.type("Rejected in 43–46", "5")
  expect tab.has_text(css(".outcome"), "will be covered.")

  // That leaves 119 socks, for an order of 60 pairs.
  tab.type("Rejected in 43–46", "6")
  expect tab.has_text(css(".outcome"), "will be 1 pair short.")
}

test "the dialog says that a count is taken to be entered in the morning" {
  tab = open_tab("/")
  tab.click("Count Lot 105")
  expect tab.has_text(css("dialog"), "entered in the morning, so the next stage starts today.")
}

test "the dialog warns of the lots that a bath will leave behind" {
  tab = open_tab("/")
  tab.click("Count Lot 103")
  tab.click("Move to dyeing")
  tab.click("Count Lot 103")
  expect tab.has_text(css(".bath-warning"), "Lot 107, Lot 107/2 will need another bath.")
  tab.click("Move to boarding")
  expect tab.texts(css(".timing.danger")) == ["Missed Bath 3", "Missed Bath 3"]
}

test "a lot that's open in two tabs is only counted once" {
  (first, second) = (open_tab("/"), open_tab("/"))
  first.click("Count Lot 105")
  second.click("Count Lot 105")
  first.click("Move to pairing")
  expect second.count(css("dialog")) == 0
  expect second.texts(css("[data-stage=pairing] h4")) == ["Lot 105", "Lot 108/2"]
}

const late_for_bath_1 =
  "Bath 1 was due Wed 3 Mar. If it has run without these socks, rebook them first."

// Lot 101 is in the dyehouse for Bath 1 on Wednesday, and lot 102 is still at toe closing.
fn open_with_lot_102_behind(days: Int) -> BrowserTab {
  tab = open_shared_bath()
  count_card(tab, "101", ["toe closing", "dyeing"])
  count_card(tab, "102", ["toe closing"])
  come_back_after(tab, days)
}

test "a count into a bath whose day has gone is warned of, and is still accepted" {
  set_time_limit(120s)
  tab = open_with_lot_102_behind(3)
  tab.click("Count Lot 102")
  expect tab.is_visible(late_for_bath_1)
  tab.type("Rejected in 39–42", "228")
  expect not tab.is_visible(late_for_bath_1)

  tab.type("Rejected in 39–42", "")
  tab.click("Move to dyeing")
  expect tab.texts(css("[data-stage=dyeing] h4")) == ["Lot 101", "Lot 102"]
}

test "a count isn't warned of a bath that's today, or that has been moved to today" {
  set_time_limit(120s)
  var tab = open_with_lot_102_behind(2)
  tab.click("Count Lot 102")
  expect not tab.has_text(css("dialog"), "was due")

  tab = come_back_after(tab, 1)
  for step in ["Dye baths", "Change the day of Bath 1"] { tab.click(step) }
  tab.type("Day", "2027-03-04")
  for step in ["Move it", "Board", "Count Lot 102"] { tab.click(step) }
  expect not tab.has_text(css("dialog"), "was due")
}

// A correction is the other way that socks can first reach the dyehouse.
test "a form warns just if it would put a card's socks in the dyehouse after their bath's day" {
  set_time_limit(120s)
  days = each(2, 3, 7)
  tab = open_with_lot_102_behind(days)
  for (steps, field, rejected, enters_dyehouse) in [
    ("Count Lot 101", "Rejected in 39–42", "0", false),
    ("Count Lot 102", "Rejected in 39–42", "227", true),
    ("Count Lot 102", "Rejected in 39–42", "228", false),
    ("Sock count, Lot 102, Correct the last count", "39–42", "228", false),
    ("Lot 102, Correct the last count", "39–42", "5", true),
    ("Lot 102, Correct the last count", "39–42", "2", false),
  ] {
    take_steps(tab, steps)
    tab.type(field, rejected)
    expect tab.is_visible(late_for_bath_1) == (enters_dyehouse and days > 2)

    // Lot 102 is left to be counted until all of its socks are rejected.
    tab.click(
      if steps.starts_with("Count") and rejected != "228" {
        "Cancel"
      } else {
        css("dialog .primary")
      }
    )
  }
}
