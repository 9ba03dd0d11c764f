# Sock Lot Shortfall Board

A board for the planner of a sock factory. It follows lots from knitting to the warehouse, predicts
how many pairs of each order will survive, and calls for extra knitting while it can still catch the
shared dye bath. It's a web page with no server, written in Stet, whose pages are experimental.

    stet run --watch    # serves it at http://127.0.0.1:8080 (needs Node 22.15 or later)
    stet test           # runs the tests, some of which need Chromium
    stet prove          # proves the claims
    stet release        # writes the site to site/dist

## Using it

The page opens on a sample factory. **Start your own** empties it.

1. Enter a **New order**, and press **Plan knitting** to start the lot that's proposed.
2. Drag a lot to its next stage, or press **Count**, and enter its good and rejected socks by size.
   Any that you don't count stay behind, on a card of their own.
3. When an order turns red, press **Plan knitting** again. A timeline shows whether the extra lot
   catches the shared bath. If it doesn't, hold that bath, join another or book a new one.
4. Close the order from its **Details** once it's ready to ship.

**A bad week** shows the forecast with losses half as high again. The other tabs have the baths to
come, each style's losses, the factory's pace, and a count of every sock, with the odd ones apart.

Undo takes back a change until the page is reloaded, and after that a lot's **History** can take
back its counts. The board is saved only in this browser, which has room for a few thousand lots at
most. The **⋯** menu downloads and restores backups.

## The rules that it keeps

The rules are in site/src/rules. The proofs are about calls that return, and don't rule out a panic.

**Good, rejected and unfinished socks add up to the number knitted.**
- Proved for each size of each lot, after any count, rebooking or count taken back, and for the
  totals over many lots. None of those changes the number knitted.
- A saved board or a backup is checked against this as it's read, and refused if it fails.

**A pair is two socks of the same style, size and dye bath, and odd ones are reported separately.**
- Proved: socks are paired only within their style, size and bath, and each is in one pair or is
  odd. A lot is only ever in a bath of its order's colour. No count sends socks into a bath that has
  run, and socks that have left dyeing can't be rebooked.
- Only tested: giving each sock its style, size and bath before it's paired, telling that a bath has
  run, and the list of finished pairs and odd socks.

**Extra lots that are underway count before more are proposed.**
- Proved: an order's forecast has all of its lots, and a new one adds at least its own surviving
  pairs. Socks are proposed in just the sizes that look short, as the fewest dozens that would make
  the missing pairs by themselves. With that lot added, and the same losses, nothing more is
  proposed. The forecast never counts more socks than the order's lots still hold.
- Only tested: that starting a lot adds just that lot, and leaves the losses as they were.

**An extra lot catches a bath if there are enough working days to knit it and close its toes.**
- Proved: the days to spare are the working days before the bath, less the days of those two stages.
  A proposed lot is never said to catch a bath that has run, or one whose day has gone.
- Only tested: how long a stage takes, finishing dates, which orders a held bath makes late, and
  which bath is recommended.

The loss rates, each order's status, and all that the page draws are only tested. The tests play
random changes against a model that follows each sock by itself, and read the page's figures back
against ones that were worked out separately.

## What was decided where the brief is silent

- An order is one style in one colour, in up to three sizes. Its socks pair across its lots, but
  never with another order's. Every lot after its first is an extra one.
- A lot counts as knitted once it's started. A sock is good once it has passed pairing.
- A stage's loss is the share of counted socks that were rejected there, over all sizes. It comes
  from the style's own counts once there are 100 socks, or else from all styles, or else is 2%.
  The forecast is an average, rounded down, so an order that's only just covered can still fall short.
- The factory works from Monday to Friday, with no holidays. A stage takes whole days. Lots don't
  queue for machines, and a bath holds any number of socks.
- A bath has run once any socks are counted out of it. All that were booked on it and in the
  dyehouse were dyed in it. The others have missed it: they still count as underway, but need another.
- The recommended bath is one that makes no other lot late and finishes on time, or else soonest.
  Among those, the order's own bath comes first and a new one last.

## Stet's parts

The page uses the starter's look, sortable, data_table, undo, uploads and icons, and the dialog,
toasts, tabs, menus, tooltips, shortcuts and combobox widgets. The count form is a plain grid of
fields and not a data_table, since it has six fields at most, which are sent together.
