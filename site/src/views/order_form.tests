import test_tabs { BrowserTab, css, open_tab, wait }
import ./helpers {
  add_order, count_card, edit_order, in_order, open_one_line, open_one_order, open_shared_bath,
  open_two_orders, plan_order, queue, restore, rows,
}

with test_tabs

test "a new order is offered a first lot that allows for its style's losses" {
  tab = open_tab("/")

  // Of 200 socks, lisle keeps 82.5%, so it takes 243. The factory keeps 89.1%, so it takes 225.
  add_order(tab, "Ana", "100", style: " alfama  LISLE ")
  add_order(tab, "Rui", "100")
  expect tab.texts(in_order("Ana", "header small")) == ["Alfama lisle · Azulejo blue"]
  expect tab.texts(in_order("Ana", ".badge")) == ["Not started"]
  expect tab.texts(in_order("Ana", ".advice")) == ["Knit 252 socks. The order has no dye bath yet."]
  expect tab.has_text(in_order("Rui", ".advice"), "Knit 228 socks.")
}

test "a new order can share another's bath, and is warned if it can't be on time" {
  tab = open_tab("/")
  tab.click("New order")
  for (field, text) in [
    ("Customer", "Ana"), ("Style", "Lace"), ("Colour", "Atlantic navy"), ("35–38", "10"),
    ("Due", "2027-03-04"),
  ] {
    tab.type(field, text)
  }

  tab.click("Save order")
  expect tab.has_text(in_order("Ana", ".facts"), "Due Thu 4 Mar")
  expect tab.has_text(in_order("Ana", ".advice"), "They'd be finished after the due date.")
  tab.click("Plan knitting for Ana")
  expect tab.texts(css(".choice > strong"))
    == ["Join Bath 3 on Thu 4 Mar", "Book a new bath on Wed 3 Mar"]
}

test "a half-filled order says what it lacks, and is forgotten if it's cancelled" {
  tab = open_tab("/")
  tab.click("New order")
  tab.type("Customer", "Ana")
  tab.click("Save order")
  expect tab.is_visible("Name the customer and the style.")
  tab.type("Style", "Lace")
  expect tab.is_visible("Enter a number for at least one size.")

  tab.click("Cancel")
  expect tab.count(css(".order")) == 5
  tab.click("New order")
  expect tab.value("Customer") == ""
}

test "a style's capitals can be corrected" {
  tab = open_tab("/")
  add_order(tab, "Ana", "10", style: "lACE")
  edit_order(tab, "Ana", "Style = Lace, Save order")
  expect tab.texts(in_order("Ana", "header small")) == ["Lace · Azulejo blue"]
}

test "an edited style is saved as it's typed, unless another order has that style" {
  set_time_limit(120s)
  tab = open_tab("/")
  add_order(tab, "Ana", "10")
  for (typed, saved) in [
    ("LACE", "LACE"), ("évora lace", "évora lace"), (" Évora  Lace", "Évora Lace"),
    ("RIBEIRA RIB", "Ribeira rib"), ("ribeira rib", "Ribeira rib"), ("lace", "lace"),
  ] {
    edit_order(tab, "Ana", "Style = {typed}, Save order")
    expect tab.texts(in_order("Ana", "header small")) == ["{saved} · Azulejo blue"]
  }
}

test "a style that's pasted with an odd space, or an unseen one, goes by that style's losses" {
  set_time_limit(120s)
  tab = open_tab("/")
  tab.click("New order")
  tab.type("Customer", "Ana")
  tab.paste("Style", each("Estrela\u{a0}hiker", "Estrela\u{202f}hiker", "Estrela hiker\u{200b}"))
  tab.type("39–42", "1000")
  tab.type("Due", "2027-03-31")
  tab.click("Save order")
  expect tab.has_text(in_order("Ana", ".advice"), "Knit 2,268 socks.")
  tab.click("Losses & pace")
  expect tab.count(css("tbody tr"), showing: "Estrela") == 1
}

// An order's sock, due day and status.
fn summary(tab: BrowserTab, customer: Str) -> List<Text> {
  tab.texts(in_order(customer, ":is(header small, .facts > *)"))
}

fn baths(tab: BrowserTab) -> List<Text> {
  tab.click("Dye baths")
  listed = tab.texts(css(".bath header :is(h3, small)")).chunks(2).map(bath => bath.join(": "))
  tab.click("Board")
  listed
}

fn expect_wine(tab: BrowserTab) {
  expect summary(tab, "A") == ["Rib · Port wine", "Covered", "Due Fri 12 Mar"]
  expect tab.texts(in_order("A", ".figures")) == ["200 / 200"]
  expect tab.texts(in_order("A", ".advice")) == ["It should be finished on Fri 5 Mar."]
  expect baths(tab) == ["Bath 1, Wed 3 Mar: Port wine · 444 socks"]
}

test "a started order and its bath change colour, and keep it after a reload and in a backup" {
  set_time_limit(120s)
  tab = open_one_order()
  edit_order(tab, "A", "Colour = Port wine")
  expect tab.attribute("Style", "readonly") is not none
  expect tab.is_visible("Knitting has begun, so the style is fixed.")
  tab.click("Save order")
  expect tab.is_visible("Saved the order for A, now in Port wine.")
  expect_wine(tab)
  tab.reload()
  expect_wine(tab)

  for step in ["More", "Download a backup"] { tab.click(step) }
  edit_order(tab, "A", "Colour = Tram yellow, Save order")
  restore(tab, tab.downloads()[0].text())
  tab.click("Replace it")
  expect_wine(tab)
}

test "the message only names a colour that has changed, with lots or without" {
  set_time_limit(120s)
  tab = open_one_order()
  expect tab.is_visible("Saved the order for A.")
  wait(1m)
  expect not tab.is_visible("Saved the order for A.")
  edit_order(tab, "A", "Colour = Atlantic navy, Save order")
  expect tab.is_visible("Saved the order for A.")

  add_order(tab, "B", "10")
  edit_order(tab, "B", "Colour = Port wine")
  expect not tab.screen().contains("Knitting has begun")
  tab.type("Style", "Trail")
  tab.click("Save order")
  expect tab.is_visible("Saved the order for B, now in Port wine.")
  expect summary(tab, "B")[0] == "Trail · Port wine"
}

test "both cards of a split lot carry on in the new colour, with their counts and History" {
  set_time_limit(120s)
  tab = open_one_order()
  tab.click("Count Lot 101")
  tab.type("Rejected in 39–42", "6")
  tab.type("Good in 39–42", "294")
  tab.click("Move to toe closing")
  edit_order(tab, "A", "Colour = Tram yellow, Save order")
  for (stage, card, socks) in [
    ("toe_closing", "Lot 101", "294"), ("knitting", "Lot 101/2", "144"),
  ] {
    expect tab.texts(css("[data-stage={stage}] :is(h4, dd, .timing)"))
      == [card, "0", socks, "0", "Bath 1 on Wed 3 Mar"]
  }

  expect baths(tab) == ["Bath 1, Wed 3 Mar: Tram yellow · 438 socks"]
  tab.click("History of Lot 101")
  expect tab.is_visible("Rib in Tram yellow, for A")
  expect rows(tab, "Counts") == ["Knitting | Mon 1 Mar | Lot 101 | 0 · 294 · 0 | 0 · 6 · 0"]
  for step in ["Done", "Sock count"] { tab.click(step) }
  expect tab.texts(css(".sum")) == ["0 good + 6 rejected + 438 unfinished = 444 knitted"]
}

test "each of an order's baths takes its new colour" {
  set_time_limit(120s)
  tab = open_one_order()
  for step in ["Details for A", "Start a lot"] { tab.click(step) }
  tab.type("39–42", "120")
  tab.click("Book a new bath on Wed 3 Mar")
  tab.type(css("dialog input[type=range]"), "2")
  tab.click("Start knitting")
  edit_order(tab, "A", "Colour = Port wine, Save order")
  expect baths(tab)
    == ["Bath 1, Wed 3 Mar: Port wine · 444 socks", "Bath 2, Fri 5 Mar: Port wine · 120 socks"]
  expect tab.texts(in_order("A", ".figures")) == ["254 / 200"]
}

test "two baths of one colour stay separate, and the baths that are offered go by the new colour" {
  set_time_limit(120s)
  tab = open_two_orders("100", colour: "Port wine")
  edit_order(tab, "A", "Colour = Port wine, Save order")
  expect baths(tab)
    == ["Bath 1, Wed 3 Mar: Port wine · 444 socks", "Bath 2, Wed 3 Mar: Port wine · 228 socks"]
  tab.click("Rebook Lot 101")
  expect tab.texts(css(".choice")) == ["Join Bath 2 on Wed 3 Mar", "Book a new bath"]
  tab.click("Cancel")
  plan_order(tab, "C", "50")
  expect tab.texts(css(".choice > strong")) == ["Book a new bath on Wed 3 Mar"]
}

test "a colour is saved with the other edits or not at all, and one Undo takes them all back" {
  set_time_limit(120s)
  tab = open_one_line()
  (old_baths, old_queue) = (baths(tab), queue(tab))
  expect old_baths[1] == "Bath 2, Mon 8 Mar: Port wine · 600 socks"
  for customer in ["", "B"] {
    expect summary(tab, "B")[0] == "Rib · Port wine" and baths(tab) == old_baths
    edit_order(tab, "B", "Colour = Tram yellow")
    tab.type("Due", "2027-03-09")
    tab.type("Customer", customer)
    tab.click("Save order")
    if customer == "" {
      expect tab.is_visible("Name the customer and the style.")
      tab.click("Cancel")
    }
  }

  expect summary(tab, "B") == ["Rib · Tram yellow", "Running late", "Due Tue 9 Mar"]
  expect baths(tab) == [old_baths[0], "Bath 2, Mon 8 Mar: Tram yellow · 600 socks"]
  expect queue(tab) == old_queue and old_queue[1].starts_with("Lot 102 | Waiting, starts Thu 4 Mar")

  tab.click("Undo")
  expect summary(tab, "B") == ["Rib · Port wine", "Covered", "Due Fri 12 Mar"]
  expect baths(tab) == old_baths and queue(tab) == old_queue
}

test "socks that are waiting in the dyehouse can change colour, and their plan goes by it" {
  tab = open_tab("/")
  edit_order(tab, "Fjell & Fjord", "Colour = Port wine, Save order")
  expect baths(tab)[0] == "Bath 4, Tue 2 Mar: Port wine · 740 socks"
  expect tab.texts(in_order("Fjell", ".badge")) == ["16 pairs short"]
  tab.click("Plan knitting for Fjell & Fjord")
  expect tab.texts(css(".choice > strong"))
    == ["Hold Bath 4 until Wed 3 Mar", "Join Bath 6 on Wed 3 Mar", "Book a new bath on Wed 3 Mar"]
  expect tab.is_checked("Hold Bath 4 until Wed 3 Mar")
}

test "a lot is dyed and finished in its order's new colour" {
  set_time_limit(120s)
  tab = open_one_order()
  edit_order(tab, "A", "Colour = Port wine, Save order")
  count_card(tab, "101", ["toe closing", "dyeing", "boarding", "pairing", "finished"])
  expect tab.texts(css("[aria-label='Lot 101'] .timing")) == ["Dyed in Bath 1"]
  tab.click("Sock count")
  expect rows(tab, "Finished pairs") == ["A | Rib · Port wine | 200 | 222 | 0 | Open"]
}

test "the form says why an order with dyed socks or a shared bath can't change, and saves nothing" {
  tab = open_tab("/")
  (customer, reason) = each(
    ("Maison Lenoir", "This order has had socks dyed in Bath 5, so its colour can't change."),
    ("Loja do Bolhão", "Bath 3 is shared with lot 107, for Harbour & Hemp, so it can't change"),
  )
  before = (summary(tab, customer), baths(tab))
  edit_order(tab, customer, "Colour = Basalt black")
  tab.type("Due", "2027-03-31")
  tab.click("Save order")
  expect tab.has_text(css("dialog .alert"), reason) and tab.is_disabled("Save order")
  tab.click("Cancel")
  expect (summary(tab, customer), baths(tab)) == before and tab.is_disabled("Undo")
}

test "an order that's rebooked off a shared bath changes colour, and the other order doesn't" {
  set_time_limit(120s)
  tab = open_shared_bath()
  for step in ["Rebook Lot 101", "Book it"] { tab.click(step) }
  edit_order(tab, "A", "Colour = Port wine, Save order")

  // Baths on one day are listed by their oldest lots.
  expect baths(tab)
    == ["Bath 2, Wed 3 Mar: Port wine · 444 socks", "Bath 1, Wed 3 Mar: Atlantic navy · 228 socks"]
  expect summary(tab, "B")[0] == "Rib · Atlantic navy"
}

test "a colour that's being chosen is refused if another tab dyes the socks first" {
  (first, second) = (open_tab("/"), open_tab("/"))
  edit_order(first, "Fjell & Fjord", "Colour = Port wine")
  count_card(second, "104", ["boarding"])
  first.click("Save order")
  expect first.is_visible("This order has had socks dyed in Bath 4, so its colour can't change.")
  expect summary(second, "Fjell")[0] == "Estrela hiker · Minho green"
}
