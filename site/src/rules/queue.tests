import json
import ./catch_up { CatchUp }
import ./changes { Change }
import ./factory { Factory, PartId }
import ./fixtures { first_backup, first_part, medium, monday, order_of }
import ./lineup { Lineup }
import ./lots { Tally }
import ./sizes { Quantity }
import ./lines

type Board { factory: Factory, today: Day }

// Each lot is for an order of its own, and they're all started on Monday.
fn Board.new(lines: Int, lots: [Quantity]) -> Board {
  var board = Board { factory: Factory(), today: monday }
  board.set_lines(lines)
  for order, socks in lots {
    board.make(:add_order(order_of(medium(1))))
    way = CatchUp(board.factory, order, medium(socks), Lineup(board.factory, monday)).best
    board.make(:start_lot(order, medium(socks), way))
  }

  board
}

fn Board.make(edit self, change: Change) { @factory = change.applied_to(copy @factory, @today) }

// Zero stands for a blank.
fn Board.set_lines(edit self, count: Int) {
  @make(:set_pace(Pace { lines: lines.Lines.of(count) }))
}

fn Board.count(edit self, id: PartId, good: Quantity) {
  @make(:count(id, Tally { good: medium(good), rejected: medium(0) }))
}

// Each card's lot, with the days from Monday to its last day of knitting.
fn Board.last_days(self) -> List<(Int, Int)> {
  lineup = Lineup(@factory, @today)
  @factory.queued().map(card => {
    days_left = lineup.schedule.days_left(lineup.job_of(card))
    (card.id.lot, workdays.plus(@today, days_left - 1) - monday)
  })
}

test "socks that are counted off a waiting card shorten it, and leave it in its place" {
  var board = Board(1, [600, 1800, 600])
  board.count(first_part(102), 600)
  expect board.last_days() == [(101, 0), (102, 2), (103, 3)]
}

test "taking back a count doesn't turn days of waiting into days of knitting" {
  var board = Board(1, [1800, 600])
  board.today += 1
  board.count(first_part(101), each(600, 1200))
  board.make(:move_card(101, none))

  // It had Monday, and then waited for two days.
  board.today += 2
  board.make(:move_card(101, 102))
  board.make(:take_back(101))
  expect board.last_days() == [(101, 4), (102, 7)]
}

test "a card that was counted out while it waited comes back at the top with no days done" {
  var board = Board(1, [600, 1800])
  board.today += 1
  board.count(first_part(102), 1800)
  board.today += 1
  board.make(:take_back(102))
  expect board.last_days() == [(102, 4), (101, 7)]
}

test "a count that's ahead of the pace gives no day that outlasts a move and a take-back" {
  var board = Board(1, [1800, 600])
  board.count(first_part(101), 600)
  board.make(:move_card(101, none))
  expect board.last_days() == [(102, 0), (101, 2)]
  board.make(:move_card(101, 102))
  board.make(:take_back(101))
  expect board.last_days() == [(101, 2), (102, 3)]
}

test "days that an order is closed only count as knitting while lines are blank" {
  (count, last_day) = each((0, 3), (1, 4))
  var board = Board(count, [1800])
  board.today += 1
  board.make(:close_order(0))
  board.today += 2
  board.make(:reopen_order(0))
  expect board.last_days() == [(101, last_day)]
}

test "a card that's waiting when lines are made blank starts that day" {
  var board = Board(1, [1800, 1800])
  board.today += 2
  board.set_lines(0)
  expect board.last_days() == [(101, 2), (102, 4)]
}

test "a line that's freed at the weekend is taken on Monday" {
  var board = Board(1, [600, 1200])
  board.today += 5
  board.make(:remove_lot(101))
  expect board.last_days() == [(102, 8)]
}

test "a board from before the queue has blank lines, and its cards in the order of their lots" {
  var saved =
    json.Tree.read_json(json.encode(Board(0, [12, 24, 36]).factory)) else panic("it isn't JSON")
  _ = saved.remove("queue")
  var board = Board {
    factory: Factory.from_saved(saved.json()) else panic("it can't be read"),
    today: monday,
  }

  board.set_lines(2)
  expect board.last_days() == [(101, 0), (102, 0), (103, 1)]

  first = Factory.from_saved(first_backup) else panic("it can't be read")
  expect first.pace.lines is none and first.queue == Queue()
}
