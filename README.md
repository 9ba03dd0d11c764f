# Sock Lot Shortfall Board

A board for the planner of a sock factory. It follows lots from knitting to the warehouse, predicts
how many pairs of each order will survive, and calls for extra knitting while it can still catch the
shared dye bath. It's a web page with no server, written in Stet, whose pages are experimental.

    stet run --watch    # serves it at http://127.0.0.1:8080 (needs Node 22.15 or later)
    stet test           # runs the tests, some of which need Chromium
    stet prove          # proves the claims
    stet release        # writes the site to site/dist

## Using it

The page opens on a sample factory. **Start your own** empties it.

1. Enter a **New order**, and press **Plan knitting** to start the lot that's proposed.
2. Drag a lot to its next stage, or press **Count**, and enter its good and rejected socks by size.
   Any that you don't count stay behind, on a card of their own.
3. When an order turns red, press **Plan knitting** again. A timeline shows whether the extra lot
   catches the shared bath. If it doesn't, hold that bath, join another or book a new one.
   When no knitting line is free, choose whether it waits its turn or is knitted first.
4. To change the queue, drag a card up or down the **Knitting** column. By keyboard, press Enter on
   its handle, then the arrows, then Enter.
5. To change an order's colour before it's dyed, choose **Edit order** in its **Details**.
6. Close the order from its **Details** once it's ready to ship.

**A bad week** shows the forecast with losses half as high again. The other tabs have the baths to
come, each style's losses, the factory's pace and knitting lines, and a count of every sock, with the
odd ones apart.

Undo takes back the last 50 changes, until the page is reloaded or another tab makes one. A lot's
**History** can correct the rejects of its last count at any stage, or take back a count that never
happened. A lot that has no card on the board has its History under **Sock count**.

The board is saved only in this browser, which has room for a few thousand lots at most. Nothing is
removed when that fills: the page warns, and the **⋯** menu downloads and restores backups. A backup
that was edited by hand, and lacks an inner field such as one size of an order, gets its default.

## The rules that it keeps

The rules are in site/src/rules. A *card* is the socks of one lot that travel together. A *change* is
anything that a planner does to the board, except Undo, Redo and replacing the whole board.

These limits apply to all of the proofs:
- They're about one change at a time. Socks that are dyed stop counting as dyed if their bath's only
  count is taken back, or if they're in the dyehouse and a correction rejects them all at toe
  closing. A later change can then give them another bath or colour.
- Telling whether a card is dyed, or has missed its bath, is only tested.
- Socks that a count leaves behind get a new card. Up to and in the dyehouse, that it has the same
  bath as before is only tested.
- What the page draws, and what its forms pass to the rules, are only tested.
- They don't rule out a step stopping with an internal error (a *panic*), unless it says so here.

**Good, rejected and unfinished socks add up to the number knitted.**
- Proved for each size of each lot, on every board, and for the totals over many lots.
- Proved: no change alters a lot's number knitted. Starting a lot adds just that lot, and only one
  with no counts can be removed. A change touches no lot but the one that it names, except that an
  order's new colour may give its own cards with no socks another bath.
- Proved: a count is accepted exactly when it's of unfinished socks that are on the card, and sends
  none into a bath that has run. Its good socks then move on one stage.
- Proved: a correction only moves socks between good and rejected, within a size. The count keeps
  its day, and every card keeps its stage, timing and bath. It never changes whether a bath has run.
  It's refused in exactly two cases: it has more rejects than were counted, or a toe-closing count
  with no good socks would gain some after its bath has run.
- Only tested: that each sock is under the right one of those three headings, and which removals and
  take-backs are accepted.

**A pair is two socks of the same style, size and dye bath, and odd ones are reported separately.**
- Proved: an order's finished and expected pairs come from its own cards, within one size and bath.
  The forecast assumes that all its socks which missed their baths will share one new bath. The list
  of finished pairs and odd socks has every finished sock once.
- Proved: a lot keeps its style, and is only ever in a bath of its order's colour. A bath has run
  exactly when one of its cards has left dyeing. Then no count, rebooking or new lot can join it,
  and the only change that can reopen it is taking back a count.
- Proved: dyed socks can't be rebooked, even while they're in the dyehouse, and any others can. No
  change gives a dyed card another bath, or puts it back before the dyehouse. Socks that missed
  their bath stay marked as having missed it until they're rebooked or rejected.
- Proved: no rebooking or new lot puts a card on a bath whose day has gone.
- Proved: a card that has socks keeps its bath until it's rebooked, even when a count is taken back
  and two cards are joined.
- Only tested: which cards a bath lists, which baths are offered, a forecast's odd socks, and the
  warning that socks would go into a bath whose day has gone.

**The forecast goes by past losses at the remaining stages.**
- Proved: the usual loss rates are those under "What was decided where the brief is silent". A
  card's socks face the losses of their own stage and the later ones, and no others.
- Proved: an order's expected socks of one size and bath are added up before they're rounded down.
  So at given losses, it doesn't matter how the socks at a stage are divided among its cards.
- Proved: a count is left out of the rates while socks that it left behind are at that stage, and
  at no other time.
- Proved: a started order is "Ready to ship" exactly when enough pairs are finished in every size.
  Until then it's shown as short exactly when too few are expected in some size, so it's never
  "Covered" with a size short.
- Only tested: that **A bad week** raises the losses by half, the day that an order should be
  finished, choosing among "Covered", "Running late" and "Missing a bath", and listing the orders.

**Extra lots that are underway count before more are proposed.**
- Proved: an order's forecast has all of its lots, and a new one adds at least its own surviving
  pairs. Socks are proposed in just the sizes that look short, as the fewest dozens that would make
  the missing pairs by themselves. A lot is proposed unless some size would need over 999,999 socks.
  The forecast never counts more socks than the lots still hold.
- Proved: once the proposed lot is started, on whichever bath, nothing more is proposed. A later
  change, or switching to **A bad week**, can call for more.
- Only tested: that each bath which the plan offers is accepted, while there are lot numbers left.

**An extra lot catches a bath if there are enough working days to knit it and close its toes.**
- Proved: the days to spare are the working days from the lot's start until the bath, less the days
  of those two stages. A proposed lot is never said to catch a bath that has run, or one whose day
  has gone, and is said to catch one of its order's baths if it can from that start.
- Proved: the plan finds no bath for an order exactly when none of its socks are booked on one, and
  none were counted out of one, even as rejects.
- Only tested: all that goes into the days to spare, which is finding the order's baths, the lot's
  size and starting day, how long a stage takes, and counting working days.
- Only tested: the timing of lots that are underway, finishing dates, which orders a held bath makes
  late, and which bath is recommended.

**No day is planned with more cards knitting than lines, and no line is idle while a card waits.**
- Proved, given the days that each card of a queue needs: both of those hold on every day. The top
  cards start today, each has just its own days, and none starts before a card that's above it.
- Proved, given the same: a card that joins at the bottom changes no other card's days.
- Only tested, against a model that knits a day at a time: the queue's order after each change, the
  days that a card still needs, turning the plan into dates, and which cards a move or "Knit it
  first" names. So is that a lot which is started gets the dates that its plan showed.

**The queue never changes a sock count, a card's bath or the pairs expected.**
- Proved: moving a card, or changing the lines or the pace, leaves every order, bath and lot as it
  was, and the forecast of pairs too. Giving the lines to the top cards, as the page does after
  every change, alters only the queue.
- Only tested: on a board whose lines stay blank, every card has the dates that it would have with
  no queue, and a board from before the queue opens with its cards in their order.

**A new colour alters no sock count, no card's stage or place in the queue, and no other order.**
- Proved: editing an order leaves every count, and every card's socks, stage and timing, as they
  were. Each card that has socks keeps its bath. If the edit is refused, none of it is made.
- Proved: the baths that the order has to itself take its colour, and the rest keep theirs. Every
  bath keeps its number and day, and no other order changes.
- Proved: if the rest of the edit is valid, a new colour is refused in exactly the two cases under
  "Changing an order's colour": dyed socks, and a shared bath.
- Proved: no change alters the colour of an order that has dyed socks, or of a bath that has run.
- Proved: the edit itself leaves the queue alone.
- Only tested: that no card moves when the lines are given out afterwards, Undo, the messages, and
  the day of an empty card's new bath.

**No change is dated, or judged, by a day that has gone.**
- Proved, by Stet's experimental model of a page: the step that saves a change is given a date that
  was read from the computer after the click or key that asked for it.
- Only tested: that the step hands that date to the rules, that it's read again after a question,
  that the board shows the new day once it's used, and what a form that's left open does.

**What was entered isn't lost or spoiled unawares.**
- Checked as a saved board or a backup is read: its socks add up, its counts fit its cards, and its
  baths have their orders' colours. It's proved that every board which the page makes passes those
  checks, and that taking back a count never panics on a board which passes them.
- Only tested: a board is also refused if it lacks its orders, baths, lots or settings, if it gives
  dyed socks that a count left in the dyehouse another bath, if a day is over a billion, or if its
  next lot number is over two billion. No board that the tests make is refused for these.
- Proved: no change takes a board's days or lot numbers past those limits, if the dates that it's
  given are within a million years. A lot is refused once the next number is a billion.
- Proved, by Stet's experimental model of a page: a board is only replaced, a lot removed or a count
  taken back after the planner has said yes. Undo and Redo don't ask. The compiler checks that the
  page only saves through a change, a replaced board, Undo or Redo.
- Only tested: if the saved board can't be read, the sample shows, and the page asks before it saves
  over that board. Until then a backup has the unreadable text.
- Only tested: unreadable text is kept while there's room, and the **⋯** menu downloads each such
  board. A board that fits the storage by itself is saved, if the planner lets that text go. If they
  don't, the change stays on the board unsaved, and the next one asks again.
- Proved, by the same model: the step that deletes unreadable text to make room is only taken after a
  yes to that question. That moving the text aside keeps it is only tested.
- Only tested: if a save fails, the page says so until one succeeds. A change in another tab leaves
  a form open, unless it alters what the form is about. Then the page says why it has closed.

The tests play random changes over many days against a model that follows each sock by itself, and
that says which changes must be accepted. They also read the page's figures back against ones that
were worked out separately.

## The knitting queue

- **Knitting lines**, beside the pace, is 1 to 99, or blank for no limit. The knitting pace is one
  line's. Empty boards and older saves start blank, and the sample has 3. Later stages don't queue.
- The queue is the Knitting column. Its top cards have a line each, and the rest wait. Each waiting
  card is forecast, in order, on the first line to come free, from the working day after that line's
  card should end. An overdue card keeps its line, and is expected to end today.
- Days spent waiting don't count. A card that loses its line keeps the working days that it had
  before today, and needs at least one more. When a change frees or adds a line, the first waiting
  card starts that day, or on Monday after a weekend.
- Waiting socks are underway and can be counted, and any that a count leaves keep the card's place.
- A new lot goes to the bottom, or to the top if no line is free and it's to be knitted first. An
  order's advice goes by waiting. A closed order's cards leave the queue, and come back at the
  bottom. A take-back that returns a lot to knitting puts it at the top, unless it has a card there.
- A move that would make a card late, or later, for a bath that has yet to run names it and asks
  first. "Knit it first" names such cards in the form, for the bath that's chosen there.

The ticket left these open:
- A reopened order's cards keep their order among themselves.
- While lines are blank, cards can be moved, but the column says nothing of busy lines. A card
  doesn't stop when its order is closed, as it never did, until a number of lines is entered.
- A count that's taken back never happened. So a card that was counted off a line has been knitting
  since, and one that was counted while it waited has been waiting.
- Holding a bath for a lot that's knitted first isn't blamed for a card that would miss it anyway.
- Switching between "Wait its turn" and "Knit it first" goes back to the recommended bath.

## Changing an order's colour

- **Edit order** can change the colour after knitting has begun, but not the style. The order's lots
  carry on, and each of its baths takes the new colour and keeps its number and day. Baths are never
  merged. The form's edits are saved together or not at all, and one Undo takes them all back.

The ticket doesn't mention dyed socks or shared baths. A lot is only ever in a bath of its order's
colour, and only a rebooking moves socks to another bath. So the form refuses a new colour, and says
why, in two cases:
- **Some of the order's socks have been dyed,** even if they're still in the dyehouse, or were all
  rejected afterwards. They'd be shown in a colour that they aren't.
- **It has socks on a bath that another order's lot is on,** whose socks would get the wrong colour.
  Rebook them on a new bath first. That goes for a bath that they missed too. The other lot counts
  even if its order is closed or its socks there were all rejected, since they can come back.

The ticket also left these open:
- A card whose socks were all rejected before dyeing isn't shown, so it can't be rebooked. If the
  order has one on a shared bath, it gets a new bath on the same day. That bath uses up a number, and
  is only listed if a correction or a take-back gives it socks.
- A bath whose day has gone takes the new colour, as long as nothing has been counted out of it.
- The message names the new colour for an order with no lots too.

## What was decided where the brief is silent

- An order is one style in one colour, in up to three sizes. Its socks pair across its lots, but
  two orders' odd socks never make a pair. Every lot after its first is an extra one.
- Styles that differ only in capitals, spacing or characters that can't be seen are one style. An
  older board that has two such styles keeps both, and a new order gets the one that's spelt plainly.
- A lot counts as knitted once it's started. A sock is good once it has passed pairing.
- A stage's loss is the share of counted socks that were rejected there, over all sizes. It comes
  from the style's own counts once there are 100 socks, or else from all styles, or else is 2%.
  A count that leaves socks behind is in neither the rates nor that 100 until they've all been counted
  out of the stage too, even if its order is closed. Its rejects leave its order's forecast at once.
- The forecast is an average, so an order that's only just covered can still fall short. An order's
  expected socks of one size and bath are added up over all its cards, and then rounded down.
- An order with enough pairs expected should be finished on the first day by which the cards due to
  be finished are expected to make its pairs in every size, at the losses that are showing. It's
  "Running late" only if that's after it's due. A spare card can still make it "Missing a bath", and
  still counts in the warnings about moving or holding a bath.
- The factory works from Monday to Friday, with no holidays. A stage takes whole days. Lots only
  queue for knitting, and a bath holds any number of socks. Socks that a count leaves behind are
  worked on after the counted ones. A card that's overdue is expected to leave its stage today.
- Counts are taken to be entered in the morning, so the next stage starts that day.
- A bath has run once any socks are counted out of it. All that were booked on it and in the
  dyehouse were dyed in it. The others have missed it: they still count as underway, but need another.
- A closed order's socks that are waiting in the dyehouse still go into their bath. They stay on its
  list and in its total, marked "Order closed". A bath with only closed orders' socks isn't listed.
- A bath whose day has gone isn't offered, not even to hold for a new lot, and takes no new booking
  until its day is changed under **Dye baths**. Socks that are already booked on it stay.
- **The board can't know whether a bath waited.** If a count sends good socks into a bath whose day
  has gone, the form warns, but the count is accepted. They're then shown as dyed in that bath once
  it's counted out, so if it ran without them, rebook them first. A correction that gives such a
  count its first good socks has the same warning.
- Taking back is for a count that never happened. The board can't tell whether it did, so that's
  refused in two cases. Dyed socks can't go back to toe closing. And a bath's only count can't be
  taken back until the socks that missed it have been rebooked, even a closed order's, which has to
  be reopened for that. Undo has neither limit.
- Taking back a count joins the two cards that it made, so they have to be booked on the same bath.
- Otherwise, taking back a bath's only count reopens it, and its socks are waiting again. The page
  warns of this. Until that bath's day has gone, other socks can join it.
- The board looks at the computer's date once a minute, whenever it's used, and as it saves. A form
  that was left open goes by the new day. It asks first if that gives a new lot another bath, or
  means that a count's bath has gone. A rebooking onto a day that has gone is refused.
- A question that was worked out from the day, such as which cards a move makes late, does nothing
  if it's answered on another day. The page says so.
- A day is shown with its year whenever that isn't the current one.
- The recommended bath is one that makes no other lot late and finishes on time, or else soonest.
  Among those, the order's own bath comes first and a new one last.

## Stet's parts

The page uses the starter's look, sortable, data_table, undo, uploads and icons, and the dialog,
toasts, tabs, menus, tooltips, shortcuts and combobox widgets. The count form is a plain grid of
fields and not a data_table, since it has six fields at most, which are sent together.
