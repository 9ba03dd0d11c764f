# Reviews

## 8 January 2027, at cd2e59e

I found one bug, which needs a damaged save. I found no wrong count, pair or forecast.

**Tried,** on the built page in Chromium:
- 1,160 random changes of 13 kinds, over 155 days, with Undo, Redo and reloads. After each, the pairs
  expected matched a separate calculation, the socks added up, and each bath had its orders' colour.
- Colour changes with shared, overdue, scrapped and closed orders' baths, and the ticket's own tests.
- Two tabs with forms open, saving together and with storage full. Double clicks and a real drag.
- Odd names, five-digit years, and thousands separators in English and Portuguese.
- Backups that were cut short, empty, doubled or too large, and saved boards that were cut short.
- Boards of 300 to 3,000 lots, with up to 60 open orders. No step took over about 2 seconds.

### Bug: once a large saved board can't be read, nothing can be saved again, not even a backup

- **Input.** Restore a backup of 1,800 orders with one lot each, all but five finished and closed
  (2.7 million characters). It saves and reloads. Cut the last 30 characters off the saved text, which
  is `stet-account/:unsent/factory` in localStorage, and reload. The page says "The saved board
  couldn't be read, so this is the sample. Restore a backup if you have one." Restore that backup,
  and say yes. Then try a backup with one lot, and **Start an empty board**.
- **Right answer.** The board is replaced, and is there after a reload. The page tells the planner
  to do this, and its question says "The saved board that couldn't be read will be replaced."
  README.md allows for a few thousand lots, and all three boards fit in the storage.
- **What it did.** Each time it said "That's on the board, but it couldn't be saved", and a reload
  brought back the sample and the same advice. So the planner is warned, but the page has no way to
  get a board that saves. With 1,700 lots (2.5 million characters), all three work.

### For the owner to decide

Each of these follows README.md, and I saw each on the page. It's Mon 1 March 2027, on an empty
board. A is 200 pairs and B is 100, both Rib in Atlantic navy, size 39–42 and due on 12 March. Each
starts its proposed lot, so lots 101 and 102 share Bath 1 on Wed 3 Mar.

1. **Should socks be counted into a bath whose day has gone, with no warning?** Count lot 101 into
   the dyehouse, and lot 102 into toe closing. On Thursday, count lot 102 into the dyehouse, and then
   lot 101 out of it. Lot 102 was "2 days late for Bath 1", and is now "Dyed in Bath 1", with B
   "Covered". If the bath ran on Wednesday, those socks are undyed. Neither form mentions that, and
   counting the two lots in the other order would have stopped lot 102.
2. **Should a colour change ask first if the bath may have run?** With A alone, count lot 101 into
   the dyehouse. On Thursday its card says "Bath 1 was due Wed 3 Mar", and A changes to Port wine
   with no question. If the bath ran on its day, 444 navy socks are now listed as Port wine.
3. **Should a shared bath stop a colour change?** The ticket says "I shouldn't have to rebook its
   cards one by one", but the page recommends sharing, and then refuses A's new colour until each
   card is rebooked. With lot 101 split into 294 and 144, accepting the rebooking form's defaults put
   the two cards in two new baths, on Tuesday and Wednesday. That's a run more than is needed.
4. **Should a lot that isn't on the bath's list stop it?** Count lot 102 as 0 good and 10 rejected,
   and rebook lot 102/2. Bath 1 now lists only lot 101, yet A is refused: "Bath 1 is shared with lot
   102, for B". Closing B while it's at knitting does the same.
5. **Should an order whose dyed socks were all scrapped be stuck with its colour?** With A alone,
   reject all 444 out of dyeing. No sock is left, but the colour can't change.
6. **Should one ruined bath stop every forecast on a new board?** After that same count the dyeing
   loss is 100%, so every order that has yet to be dyed expects 0 pairs, in any style, and no lot is
   proposed. A's replacement lot, started by hand, leaves it "200 pairs short".
7. **Should dyed socks be able to change colour in steps?** Count both lots into the dyehouse and
   lot 102 out, so lot 101 is dyed. Correct its last count to 444 rejects, change A to Port wine, and
   correct it back to 0. Its 444 socks are now undyed, waiting for a Port wine bath. Taking back a
   bath's only count frees the colour too, though that does ask first.
8. **Should moving a card and moving it back gain a day?** Here there's 1 line, A is 800 pairs, and B
   is 270 in Port wine. Count 600 good out of lot 101, and move Bath 2 to Fri 5 Mar. Lot 102 starts
   on Thu 4 Mar, and B is "Missing a bath". Move lot 102 up and straight back down. It now starts on
   Wed 3 Mar and B is "Covered", though the cards and their order are the same.

A backup that lacks one size of an order is still restored without that size, as the owner chose.

## 8 January 2027, at f5858d1

A second review, of what the first didn't try. I found three small bugs, and none loses data. The
code hasn't changed since the first review, so its bug and its questions still stand.

**Tried,** on the built page in Chromium:
- The dates. I made 1,409 random steps over 207 days with 1 to 4 lines, counting whole cards only.
  The queue, each card's start and bath note, the orders' finishing days, the day that a plan promised
  and the cards that a move named all matched a separate calculation that knits a day at a time.
- Four time zones near midnight, a leap day, a clock that jumps, and a lot that's exactly on time.
- Killing the browser just after a count, blocked storage, and a tab that was frozen or left and
  returned to while another made changes. Undo after replacing the board twice, and Ctrl+Z in forms.
- Searching and filtering the lots, pasted styles, 19 ways to type a number, a backup saved again
  with Windows line ends, and 60-letter names on a phone.
- 500 styles, and lots split into 160 cards: a change took 2 seconds at most. With 300 open orders
  and 2,000 closed ones it took about 7, while two other boards were being timed.

Below, it's Mon 1 March 2027, and orders are in size 39–42. On an empty board, A is 200 pairs and B is
100, both Rib in Atlantic navy and due on 12 March, unless it says otherwise.

### Bug: a style pasted with a no-break space becomes a second style, with the wrong losses

- **Input.** In the sample, enter an order for 1,000 pairs. Paste `Estrela hiker` as its style, with
  a no-break space (U+00A0) between the words, as text from an email can have. Save it without
  picking from the list, and start the proposed lot.
- **Right answer.** It's the sample's Estrela hiker, as ` estrela  HIKER` is, since nobody can see a
  difference. That style has its own counts, so 2,268 socks are proposed, and 2,256 are 5 pairs short.
- **What it did.** It went by "all styles", proposed 2,256 socks, and said "Covered" with 1,002 pairs.
  **Losses & pace** has two rows named "Estrela hiker". The style is fixed while the order has a lot.

### Bug: for up to a minute after the computer wakes, changes are made on the day that it slept

- **Input.** Start A's lot, which books Bath 1 on Wed 3 Mar, and enter B. Leave the page open, and let
  the computer sleep until Thursday. Within a minute, count lot 101 out of knitting, and start B's lot
  as recommended. I couldn't suspend this machine, so I moved the page's clock on three days, and left
  its timers running.
- **Right answer.** The count is dated Thu 4 Mar, and Bath 1 isn't offered. README.md says that no new
  lot is put on a bath whose day has gone.
- **What it did.** Twenty seconds on, the heading still said Monday. The plan recommended "Join Bath 1
  on Wed 3 Mar", that was accepted, and B was "Covered". The date caught up at 60 seconds. After a
  reload lot 102 is "3 days late for Bath 1", and the count's day in History is still Mon 1 Mar.

### Bug: searching for a lot by the name that's shown finds nothing

- **Input.** In the sample, open **Sock count**, and search **Lot by lot** for `Lot 105`.
- **Right answer.** The row that reads "Lot 105", which is also its name on its card and in messages.
- **What it did.** It said "No results". Searching for `105` finds it.

### For the owner to decide

I saw each of these on the page, and README.md rules none of them out. The numbers carry on from above.

9. **Should a card that's known to be far behind still be expected to end today?** There's 1 line,
   and A is 2,700 pairs due on 31 March, so lot 101 has 5,976 socks. On Fri 12 Mar, count 600 good and
   leave the rest. Those 5,376 socks are nine days' knitting, but they're expected to end that day. A
   is "Covered" for Tue 30 Mar, and the next lot in the queue "starts Mon 15 Mar".
10. **Should a lot that's exactly on time look late each morning?** Start A's lot as recommended. On
    Tuesday it's "1 day late for Bath 1", and A says "some need a later dye bath", until the morning's
    count makes it "Covered" again. Wednesday is the same. A planner could move a bath for nothing.
11. **Should the count form say "covered" of an order that's late?** Start A's lot, and count it on 16
    March, four days after A was due. The form says "the order will be covered", which is only about
    its pairs. Once that's saved, A is "Missing a bath".
12. **Should a slip in an earlier count be correctable?** A and B share Bath 1. Enter 60 rejects for 6
    as lot 101 leaves knitting. Count both lots into the dyehouse, and lot 102 out. Lot 101's History
    says to "correct the count instead", but only offers the toe-closing one. Short of Undo, or taking
    back counts that did happen, 54 good socks stay rejected, and stay in the style's losses.
13. **Should a spare lot raise an alarm, and then leave without a question?** Start A's lot and 12
    more socks on Bath 1, and dye only the first. It covers A by itself, but A is "Missing a bath".
    Finish it and close A. Nothing is asked, and the 12 leave the board but stay "unfinished".
