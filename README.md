# Sock Lot Shortfall Board

This is a board for the planner of a sock factory. Socks are lost to flaws at every stage, so an
order that starts with enough can end short. The board follows each lot from knitting to the
warehouse, predicts how many pairs will survive, and calls for extra knitting while it can still
catch the order's dye bath.

It's a web page with no server, and it keeps its data in the browser. It's written in Stet, whose
pages are experimental. To run it, you need Stet and Node 22.15 or later. Run the first of these
commands in this folder, and open http://127.0.0.1:8080.

    stet run --watch    # serves the page
    stet test           # runs the tests, some of which need Chromium
    stet prove          # proves the claims
    stet release        # writes the site to site/dist

## An example

The dates here are for Monday 1 March 2027. The other figures are the same on any day.

1. The page opens on a sample factory. Press **Start your own**, and then **Replace it**.
2. Press **New order**. Enter `Ana` as the customer, `Rib` as the style and `200` pairs in size
   39–42, and press **Save order**. The order says "Knit 444 socks", since a new board expects to
   lose 2% at each of the five stages.
3. Press **Plan knitting**, and then **Start knitting**. Lot 101 appears under Knitting, booked for
   "Bath 1 on Wed 3 Mar". The order is "Covered", and expects 200 of its 200 pairs.
4. A needle breaks. Press **Count** on lot 101, or drag it to Toe closing. Enter `60` as rejected,
   which leaves 384 good, and press **Move to toe closing**. The order now expects 177 pairs, and is
   "23 pairs short". It says "Knit 60 socks. They'd catch Bath 1 with no time to spare."
5. Press **Plan knitting** again. "Catch Bath 1 on Wed 3 Mar" is chosen, so press **Start
   knitting**. Lot 102 appears, marked "Extra". The order is "Covered" again, and expects 201 pairs.
6. Open **Sock count**, which says "0 good + 60 rejected + 444 unfinished = 504 knitted".

From there, count each lot onward, and close the order from its **Details** once it's "Ready to
ship". The other tabs have the baths to come, each style's losses and the factory's pace.

## What's proved and what's only tested

A *card* is the socks of one lot that travel together. If a count gives it no good socks, it leaves
the board, and the lot keeps an *empty part* in its place. A *change* is anything that a planner
does to the board, except Undo, Redo and replacing the whole board.

The proofs are about one change at a time. They don't cover what the page draws, or what its forms
pass to the rules. They don't rule out a step stopping with an internal error, unless that's said
here. **Any rule that this section doesn't call proved is only tested.** The tests play random
changes over many days against two slow models, which follow each sock and knit a day at a time.
They also read the page's figures back against ones that were worked out separately.

**Every sock is accounted for.** It's proved that:
- Good, rejected and unfinished socks add up to the number knitted, in each size of each lot and in
  the totals. No change alters a lot's number knitted.
- Starting a lot adds just that lot, and only a lot with no counts can be removed. A change touches
  no lot but the one that it names, except that a new colour may rebook its order's empty parts.
- A count is accepted exactly when it's of unfinished socks that are on the card, and sends none
  into a bath that has run. Its good socks then move on one stage.
- A correction only moves socks between good and rejected, within a size. It changes no day, stage
  or bath, nor whether a bath has run. It's refused in exactly two cases: it has more rejects than
  were counted, or a toe-closing count with no good socks would gain some after its bath has run.

It's only tested that each sock is under the right heading, and which removals and take-backs are
accepted.

**A pair is two socks of the same style, size and dye bath.** It's proved that:
- An order's finished and expected pairs come from its own cards, within one size and bath. The list
  of finished pairs and odd socks has every finished sock once.
- A lot keeps its style, and is only ever in a bath of its order's colour.
- A bath has run exactly when socks have been counted out of it. Then no count, rebooking or new lot
  can join it, and the only change that can reopen it is taking back a count.
- No rebooking or new lot puts a card on a bath whose day has gone.
- A card keeps its bath until it's rebooked, even when a take-back joins two cards. Socks that
  missed their bath stay marked as having missed it until they're rebooked or rejected.
- Dyed socks can't be rebooked, even while they're in the dyehouse, and any others can. No change
  gives a dyed card another bath, or puts it back before the dyehouse.

Telling whether a card is dyed, or has missed its bath, is only tested. So are a forecast's odd
socks, which baths are listed and offered, and that socks which a count leaves behind keep their
bath up to and in the dyehouse.

**The forecast goes by past losses.** It's proved that:
- The usual loss rates are those under [The forecast](#the-forecast), down to which counts they
  leave out. A card's socks face the losses of their own stage and the later ones, and no others.
- An order's expected socks of one size and bath are added up before they're rounded down, so at
  given losses it doesn't matter how the socks at a stage are divided among cards. The forecast
  never counts more socks than the lots still hold.
- A started order is "Ready to ship" exactly when enough pairs are finished in every size. Until
  then it's short exactly when too few are expected in some size.

**A bad week**, an order's finishing day, and the choice among "Covered", "Running late" and
"Missing a bath" are only tested.

**Extra lots that are underway count before more are proposed.** It's proved that:
- An order's forecast has all of its lots, and a new one adds at least its own surviving pairs.
- Socks are proposed in just the sizes that look short, as the fewest dozens that would make the
  missing pairs by themselves. A lot is proposed unless some size would need over 999,999 socks.
- Once the proposed lot is started, on whichever bath, nothing more is proposed. A later change, or
  switching to **A bad week**, can call for more.
- A new lot's days to spare are the working days from its start until the bath, less its days of
  knitting and toe closing. It's never said to catch a bath that has run or whose day has gone, and
  it's said to catch one of its order's baths if it can from that start.
- The plan finds no bath for an order exactly when none of its socks are booked on one, and none
  were counted out of one, even as rejects.

All that goes into the days to spare is only tested: finding the order's baths, the lot's size and
starting day, how long a stage takes, and counting working days. So are the timing of lots that are
underway, which bath is recommended, and that each bath which is offered is accepted.

**The knitting queue only changes dates.** It's proved that:
- Given the days that each card needs, no day has more cards knitting than lines, and no line is
  idle while a card waits. The top cards start today, each has just its own days, and none starts
  before a card above it. A card that joins at the bottom changes no other card's days.
- Moving a card, or changing the lines or the pace, leaves every order, bath, lot and expected pair
  as it was. Handing out the lines, which ends every change, alters only the queue.

The queue's order, the days that a card needs and the dates that follow are only tested. So is that
a lot which is started gets the dates that its plan showed.

**A new colour alters no count and no other order.** It's proved that:
- Editing an order leaves the queue, every count, and every card's socks, stage, timing and bath as
  they were. If the edit is refused, none of it is made.
- The baths that the order has to itself take its colour, and the rest keep theirs. Every bath keeps
  its number and day, and no other order changes.
- If the rest of the edit is valid, a new colour is refused in exactly the two cases under
  [Changing a colour](#changing-a-colour).
- No change alters the colour of an order that has dyed socks, or of a bath that has run.

It's only tested that no card moves when the lines are handed out afterwards.

**What was entered isn't lost or misdated unawares.** It's proved that:
- Every board that the page makes passes the first three checks under [Saving](#saving), and taking
  back a count never stops with an internal error on a board that passes them.
- No change takes a board's days or lot numbers past the limits there, if the dates that it's given
  are within a million years.
- A board is only replaced, a lot removed or a count taken back after the planner has said yes. The
  step that deletes unreadable text is only taken after a yes to that very question.
- The step that saves a change is given a date that was read from the computer after the click or
  key that asked for it.

The last two rest on Stet's experimental model of a page. The compiler also checks that the page
only saves through a change, a replaced board, Undo or Redo. It's only tested that the date reaches
the rules, that it's read again after a question, and that moving unreadable text aside keeps it.

## The other rules

### Orders and styles

- An order is one style in one colour, with up to 999,999 pairs in each of three sizes. Its socks
  pair across its lots, but two orders' odd socks never make a pair.
- **Edit order**, in an order's **Details**, saves its edits together, and one Undo takes them all
  back. The style is fixed while the order has a lot.
- Styles that differ only in capitals, spacing or characters that can't be seen are one style. An
  older board that has two such styles keeps both, and a new order gets the one that's spelt
  plainly.

### Lots and counts

- A lot counts as knitted once it's started, and a sock is good once it has passed pairing. Every
  lot after an order's first is an extra one.
- A count has the good and rejected socks of each size. Any others stay behind, on a card of their
  own.
- A lot's **History** can correct the rejects of its last count at any stage, or take that count
  back. A lot with no card has its History under **Sock count**.
- Taking back is for a count that never happened. The board can't tell whether it did, so dyed socks
  can't go back to toe closing. Nor can a bath's only count be taken back until the socks that
  missed it are rebooked, even a closed order's, which has to be reopened for that. Undo has neither
  limit.
- Taking back a count joins the two cards that it made, so they have to be booked on the same bath.

### The forecast

- A stage's loss is the share of counted socks that were rejected there, over all sizes. It comes
  from the style's own counts once there are 100 socks, or else from all styles, or else is 2%.
- A count that leaves socks behind is in neither the rates nor that 100 until they've all left the
  stage too, even if its order is closed. Its rejects leave its order's forecast at once.
- The forecast is an average, so an order that's only just covered can still fall short. **A bad
  week** shows it with losses half as high again.
- All of an order's socks that missed their baths are expected to share one new bath.
- An order with enough pairs expected should be finished on the first day by which the cards due to
  be finished are expected to make its pairs in every size, at the losses that are showing. It's
  "Running late" only if that's after it's due. A spare card can still make it "Missing a bath", and
  still counts in the warnings about moving or holding a bath.

### Dye baths

- A bath holds any number of socks. When it runs, it dyes all that are booked on it and in the
  dyehouse. The others have missed it. They still count as underway, but need another.
- If an extra lot can't catch its order's bath, the plan offers to hold that bath, join another or
  book a new one. It recommends one that makes no other lot late and finishes on time, or else
  soonest. Among those, the order's own bath comes first and a new one last.
- A bath whose day has gone isn't offered, not even to hold, until its day is changed under **Dye
  baths**. Socks that are already booked on it stay.
- The board can't know whether such a bath waited. If a count sends good socks into it, or a
  correction gives that count its first good socks, the form warns but accepts them. They're shown
  as dyed once the bath is counted out, so if it ran without them, rebook them first.
- A closed order's socks that are in the dyehouse still go into their bath. They stay on its list
  and in its total, marked "Order closed". A bath with only closed orders' socks isn't listed.
- Taking back a bath's only count reopens it, after a warning. Its socks are waiting again, and
  others can join them until its day has gone.
- Socks stop counting as dyed if their bath is reopened, or if they're in the dyehouse and a
  correction rejects them all at toe closing. A later change can then give them another bath or
  colour.

### Changing a colour

An order's colour can change after knitting has begun. Its lots carry on, and baths are never
merged. A bath whose day has gone takes the new colour too, as long as it hasn't run. The message
names the new colour, even if the order has no lots. The form refuses, and says why, in two cases:

- **Some of the order's socks have been dyed,** even if they're still in the dyehouse, or were all
  rejected afterwards.
- **It has socks on a bath that another order's lot is on,** even a bath that they missed. Rebook
  them on a new bath first. The other lot counts even if its order is closed or its socks there were
  all rejected, since they can come back.

An empty part has no card to rebook, so one on a shared bath gets a new bath on the same day. That
bath uses up a number, and is only listed if a correction or a take-back gives it socks.

### The knitting queue

- **Knitting lines**, under **Losses & pace**, is 1 to 99, or blank for no limit. The knitting pace
  is one line's. Empty boards start blank, and the sample has 3. Later stages don't queue.
- The queue is the Knitting column. Its top cards have a line each, and the rest wait. Each waiting
  card is forecast, in order, on the first line to come free, from the working day after that line's
  card should end. An overdue card keeps its line.
- To move a card, drag it, or press Enter on its handle, then the arrows, then Enter. A move that
  would make a card late, or later, for a bath that has yet to run names it and asks first.
- Days spent waiting don't count. A card that loses its line keeps the working days that it had
  before today, and needs at least one more. When a change frees or adds a line, the first waiting
  card starts that day, or on Monday after a weekend.
- Waiting socks are underway and can be counted, and any that a count leaves keep the card's place.
- A new lot goes to the bottom, and an order's advice goes by that. If no line is free, "Knit it
  first" puts it at the top, and names the cards that it would delay, for the bath that's chosen. A
  held bath isn't blamed for a card that would then miss it anyway. Switching between "Wait its
  turn" and "Knit it first" goes back to the recommended bath.
- A closed order's cards leave the queue, and come back at the bottom in the order that they had.
- A take-back that returns a lot to knitting puts it at the top, unless it has a card there. A card
  that was counted off a line has then been knitting since, and one that was waiting has been
  waiting.
- While lines are blank, no card waits, and a closed order's cards go on knitting. Cards can still
  be moved, but the column says nothing of busy lines.

### Days

- The factory works from Monday to Friday, with no holidays, and a stage takes whole days. A card
  that's overdue is expected to leave its stage today.
- Counts are taken to be entered in the morning, so the next stage starts that day. Socks that a
  count leaves behind are worked on after the counted ones.
- The board looks at the computer's date once a minute, whenever it's used, and as it saves. A day
  is shown with its year whenever that isn't the current one.
- A form that was left open goes by the new day. It asks first if that gives a new lot another bath,
  or means that a count's bath has gone. A rebooking onto a day that has gone is refused.
- A question that was worked out from the day, such as which cards a move makes late, does nothing
  if it's answered on another day. The page says so.

### Saving

- The board is saved only in this browser, which has room for a few thousand lots at most. Nothing
  is removed when that fills. If a save fails, the page says so until one succeeds. The **⋯** menu
  downloads and restores backups.
- Undo takes back the last 50 changes, until the page is reloaded or another tab makes one. Undo and
  Redo don't ask first.
- A change in another tab leaves a form open, unless it alters what the form is about. Then the page
  says why the form has closed.
- A saved board or a backup is checked each time that it's read. Its socks must add up, its counts
  must fit its cards, and its baths must have their orders' colours. It must also have its orders,
  baths, lots and settings, and dyed socks that a count left in the dyehouse must still have their
  bath. No board that the tests make is refused.
- A board with a day over a billion, or a next lot number over two billion, is refused too. No lot
  can be started once the next number is a billion.
- A missing inner field, such as one size of an order, gets its default. A board that was saved
  without a queue opens with blank lines, and its cards in the order of their lots.
- If the saved board can't be read, the sample shows, and the page asks before it saves over that
  board. Until then a backup has the unreadable text.
- Unreadable text is kept while there's room, and the **⋯** menu downloads each such board. If the
  board only fits by itself, the page asks whether to delete that text. After a no, the change stays
  on the board unsaved, and the next one asks again.

## The code

The paths here are under site/src, and each file's tests are beside it.

| Where | What's there |
|-|-|
| rules/ | The rules and their claims. changes.stet lists all that a planner can do, and lineup.stet gives any card's days. |
| state.stet | The board, with saving and Undo. Views make each change through `state.make`. |
| calendar.stet, questions.stet, dialogs.stet, unreadable.stet | The page's day, asking before a change, which dialog is open, and rescuing a board that can't be read. |
| views/ | What the page draws. Read form.stet before you add a form. |
| views/helpers.tests, rules/fixtures.tests, rules/game.tests | What the tests share. |

The spec functions, rules/by_hand.stet and the two slow models, rules/model.tests and
rules/queue_model.tests, look like copies of the code. Keep them apart from it, so that one slip
can't change both.

The page uses the starter's look, sortable, data_table, undo, uploads and icons, and the dialog,
toasts, tabs, menus, tooltips, shortcuts and combobox widgets. The count form is a plain grid of
fields and not a data_table, since it has six fields at most, which are sent together.
