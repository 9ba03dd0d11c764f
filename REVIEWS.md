# Reviews

## 8 January 2027, at cd2e59e

I found one bug, which needs a damaged save. I found no wrong count, pair or forecast.

**Tried,** on the built page in Chromium:
- 1,160 random changes of 13 kinds, over 155 days, with Undo, Redo and reloads. After each, the pairs
  expected matched a separate calculation, the socks added up, and each bath had its orders' colour.
- Colour changes with shared, overdue, scrapped and closed orders' baths, and the ticket's own tests.
- Two tabs with forms open, saving together and with storage full. Double clicks and a real drag.
- Odd names, five-digit years, and thousands separators in English and Portuguese.
- Backups that were cut short, empty, doubled or too large, and saved boards that were cut short.
- Boards of 300 to 3,000 lots, with up to 60 open orders. No step took over about 2 seconds.

### Bug: once a large saved board can't be read, nothing can be saved again, not even a backup

- **Input.** Restore a backup of 1,800 orders with one lot each, all but five finished and closed
  (2.7 million characters). It saves and reloads. Cut the last 30 characters off the saved text, which
  is `stet-account/:unsent/factory` in localStorage, and reload. The page says "The saved board
  couldn't be read, so this is the sample. Restore a backup if you have one." Restore that backup,
  and say yes. Then try a backup with one lot, and **Start an empty board**.
- **Right answer.** The board is replaced, and is there after a reload. The page tells the planner
  to do this, and its question says "The saved board that couldn't be read will be replaced."
  README.md allows for a few thousand lots, and all three boards fit in the storage.
- **What it did.** Each time it said "That's on the board, but it couldn't be saved", and a reload
  brought back the sample and the same advice. So the planner is warned, but the page has no way to
  get a board that saves. With 1,700 lots (2.5 million characters), all three work.

### For the owner to decide

Each of these follows README.md, and I saw each on the page. It's Mon 1 March 2027, on an empty
board. A is 200 pairs and B is 100, both Rib in Atlantic navy, size 39–42 and due on 12 March. Each
starts its proposed lot, so lots 101 and 102 share Bath 1 on Wed 3 Mar.

1. **Should socks be counted into a bath whose day has gone, with no warning?** Count lot 101 into
   the dyehouse, and lot 102 into toe closing. On Thursday, count lot 102 into the dyehouse, and then
   lot 101 out of it. Lot 102 was "2 days late for Bath 1", and is now "Dyed in Bath 1", with B
   "Covered". If the bath ran on Wednesday, those socks are undyed. Neither form mentions that, and
   counting the two lots in the other order would have stopped lot 102.
2. **Should a colour change ask first if the bath may have run?** With A alone, count lot 101 into
   the dyehouse. On Thursday its card says "Bath 1 was due Wed 3 Mar", and A changes to Port wine
   with no question. If the bath ran on its day, 444 navy socks are now listed as Port wine.
3. **Should a shared bath stop a colour change?** The ticket says "I shouldn't have to rebook its
   cards one by one", but the page recommends sharing, and then refuses A's new colour until each
   card is rebooked. With lot 101 split into 294 and 144, accepting the rebooking form's defaults put
   the two cards in two new baths, on Tuesday and Wednesday. That's a run more than is needed.
4. **Should a lot that isn't on the bath's list stop it?** Count lot 102 as 0 good and 10 rejected,
   and rebook lot 102/2. Bath 1 now lists only lot 101, yet A is refused: "Bath 1 is shared with lot
   102, for B". Closing B while it's at knitting does the same.
5. **Should an order whose dyed socks were all scrapped be stuck with its colour?** With A alone,
   reject all 444 out of dyeing. No sock is left, but the colour can't change.
6. **Should one ruined bath stop every forecast on a new board?** After that same count the dyeing
   loss is 100%, so every order that has yet to be dyed expects 0 pairs, in any style, and no lot is
   proposed. A's replacement lot, started by hand, leaves it "200 pairs short".
7. **Should dyed socks be able to change colour in steps?** Count both lots into the dyehouse and
   lot 102 out, so lot 101 is dyed. Correct its last count to 444 rejects, change A to Port wine, and
   correct it back to 0. Its 444 socks are now undyed, waiting for a Port wine bath. Taking back a
   bath's only count frees the colour too, though that does ask first.
8. **Should moving a card and moving it back gain a day?** Here there's 1 line, A is 800 pairs, and B
   is 270 in Port wine. Count 600 good out of lot 101, and move Bath 2 to Fri 5 Mar. Lot 102 starts
   on Thu 4 Mar, and B is "Missing a bath". Move lot 102 up and straight back down. It now starts on
   Wed 3 Mar and B is "Covered", though the cards and their order are the same.

A backup that lacks one size of an order is still restored without that size, as the owner chose.
