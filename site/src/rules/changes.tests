// Plays random changes against a model that follows each sock by itself.
import json
import ./catch_up { CatchUp, Turn }
import ./factory { Card }
import ./fixtures { first_part, medium, monday, order_of }
import ./ledger { Balance }
import ./lines { Lines }
import ./lineup { Lineup }
import ./losses { Outlook }
import ./model { Model, by_size, finished, pair_one_by_one }
import ./queue_model { QueueModel }
import ./shades { Shade }
import ./sizes { SockSize }
import ./standing { Standing }

type Pick = Int where 0 <= it <= 9
type Few = Int where 1 <= it <= 150

type Step =
  | start(order: Pick, small: Few, middle: Few?, large: Few, way: Pick)
  | count(card: Pick, rejected: Pick, staying: Pick)
  | count_onward(card: Pick, rejected: Pick, stages: Pick)
  | correct(lot: Pick, rejected: Pick, may_be_too_many: Bool)
  | take_back(lot: Pick)
  | remove(lot: Pick)
  | book_new_bath(card: Pick, days_on: Pick)
  | join_bath(card: Pick, bath: Pick)
  | move_bath(bath: Pick, days_on: Pick)
  | close_or_reopen(order: Pick)
  | recolour(order: Pick, shade: Pick)
  | set_lines(lines: Pick, daily: Few)
  | move_card(lot: Pick, above: Pick?)
  | wait(days: Pick)

type Game { factory: Factory, model: Model, knitting: QueueModel = QueueModel {} }

// Lots 101 and 102 are for order 0, and share a bath. Order 1 has the same colour, and order 2 has
// the same style.
fn Game.new(first: BySize, second: BySize) -> Game {
  var game = Game { factory: Factory(), model: Model { today: monday } }
  for (style, shade) in [("Rib", Shade.navy), ("Trail", :navy), ("Rib", :wine)] {
    order = order_of(BySize(60, 30, 45), style: style, shade: shade)
    game.model.orders.push(order)
    game.make(:add_order(order), true)
  }

  for socks in [first, second] { game.start(0, socks, 0) }
  game
}

fn play(steps: [Step]) -> Game {
  var game = Game(BySize(101, 0, 7), BySize(3, 15, 0))
  for step in steps { game.take_step(step) }
  game
}

// A day that's chosen may be yesterday, and a bath or a lot may be one that isn't there.
fn Game.take_step(edit self, step: Step) {
  (yesterday, baths, lots) = (@model.today - 1, @model.baths.size + 1, @model.next_lot - 101)
  match step {
    :start(order, small, middle, large, way) =>
      @start(order % 3, BySize(small, middle else 0, large), way)
    :count(card, rejected, staying) => @count(@pick(card) else return, rejected, staying)
    :count_onward(card, rejected, stages) => {
      id = @pick(card) else return
      for _ in 0..=stages { @count(id, rejected, 0) }
    }
    :correct(pick, rejects, may_be_too_many) => {
      lot = 101 + pick % lots
      counted = by_size(@model.last_counted(lot))
      spare = if may_be_too_many { 1 } else { 0 }
      rejected = BySize.from(size => min(rejects, counted.at(size) + spare))
      is_allowed = @model.correct(lot, rejected)
      @make(:correct(lot, rejected), is_allowed)
    }
    :take_back(pick) => {
      lot = 101 + pick % lots
      is_allowed = @model.take_back(lot)
      @make(:take_back(lot), is_allowed)
    }
    :remove(pick) => {
      lot = 101 + pick % lots
      is_allowed = @model.remove(lot)
      @make(:cancel_lot(lot), is_allowed)
    }
    :book_new_bath(card, days_on) => @rebook(card, :new_bath(yesterday + days_on))
    :join_bath(card, bath) => @rebook(card, :join(bath % baths))
    :move_bath(bath, days_on) => {
      is_allowed = @model.move_bath(bath % baths, yesterday + days_on)
      @make(:move_bath(bath % baths, yesterday + days_on), is_allowed)
    }
    :close_or_reopen(pick) => {
      (order, was_closed) = (pick % 3, @model.orders[pick % 3].is_closed)
      @model.orders[order].is_closed = not was_closed
      @make(if was_closed { :reopen_order(order) } else { :close_order(order) }, true)
    }
    :recolour(pick, colour) => {
      (order, shade) = (pick % 3, [Shade.navy, :wine, :yellow][colour % 3])
      edited = Order { ..@model.orders[order], shade }
      is_allowed = @model.recolour(order, shade)
      @make(:change_order(order, edited), is_allowed)
    }
    :move_card(pick, other) => {
      (lot, above) = (101 + pick % lots, other.map(it => 101 + it % lots))
      queued = @knitting.forecast(@model).map(turn => turn.lot)
      is_allowed = queued.has(lot) and above != lot and queued.has(above else lot)
      @make(:move_card(lot, above), is_allowed)
    }
    :set_lines(pick, daily) => {
      @make(:set_pace(Pace { knitting: daily, lines: Lines.of(pick % 4) }), true)
    }
    :wait(days) => {
      for day in @model.today..@model.today + days { @knitting.work_on(day) }
      @model.today += days
    }
  }
}

fn Game.pick(self, card: Pick) -> PartId? {
  cards = @factory.cards()
  if cards.is_empty() { none } else { cards[card % cards.size].id }
}

// The factory has to accept just the changes that the model allows.
fn Game.make(edit self, change: Change, is_allowed: Bool) {
  @factory = change.applied_to(copy @factory, @model.today) catch _ {
    expect not is_allowed
    return
  }

  expect is_allowed
  @knitting.follow(change, @model)
}

fn Game.start(edit self, order: Size, socks: BySize, pick: Pick) {
  turn: Turn = if pick >= 6 { :first } else { :last }
  ways = CatchUp(@factory, order, socks, Lineup(@factory, @model.today), turn: turn).ways
  @start_by(ways[pick % ways.size], order, socks)
}

fn Game.start_by(edit self, way: Way, order: Size, socks: BySize) {
  if way.dyeing is :hold(held) {
    expect @model.baths[held].day >= @model.today and @model.move_bath(held, way.dyed_on)
  }

  expect @model.start(order, socks, match way.dyeing {
    :share(bath) | :hold(bath) | :join(bath) => :join(bath)
    :alone => :new_bath(way.dyed_on)
  })

  @make(:start_lot(order, socks, way), true)
}

fn Game.count(edit self, id: PartId, rejected: Pick, staying: Int) {
  here = by_size(@model.on_card(id))
  tally = Tally {
    good: BySize.from(size => max(0, here.at(size) - rejected - staying)),
    rejected: BySize.from(size => min(rejected, here.at(size))),
  }

  is_allowed = @model.count(id, rejected, staying)
  @make(:count(id, tally), is_allowed)
}

fn Game.rebook(edit self, card: Pick, booking: Booking) {
  id = @pick(card) else return
  is_allowed = @model.rebook(id, booking)
  @make(:rebook(id, booking), is_allowed)
}

fn Game.compare_cards(self) {
  expect (@factory.orders, @factory.baths) == (@model.orders, @model.baths)
  cards = @factory.cards()
  expect cards.sum(card => card.part.socks.total())
    == @model.socks.count(sock => not sock.is_rejected and not @model.orders[sock.order].is_closed)

  for card in cards {
    socks = @model.on_card(card.id)
    expect by_size(socks) == card.part.socks

    dyed_in: Size? = if @factory.is_dyed(card.part) { card.part.bath } else { none }
    shown = (card.order, Int(card.part.stage), card.part.bath, dyed_in)
    expect socks.all(sock => (sock.order, sock.stage, sock.booked_on, sock.dyed_in) == shown)
    expect @factory.has_missed_bath(card.part)
      == (dyed_in is none and @model.has_run(card.part.bath))
  }
}

fn Game.compare_totals(self) {
  good = @model.socks.filter(sock => sock.stage == finished)
  balance = Balance(@factory.lots)
  expect (balance.knitted, balance.good) == (@model.socks.size, good.size)
  expect balance.rejected == @model.socks.count(sock => sock.is_rejected)

  shelves = ledger.shelves(@factory)
  for order in 0..3 {
    own = shelves.filter(shelf => shelf.order == order)
    expect pair_one_by_one(good.filter(sock => sock.order == order))
      == (own.sum(shelf => shelf.pairs), own.count(shelf => shelf.has_odd_sock))
  }

  for shelf in shelves {
    socks = good.count(
      sock => sock.order == shelf.order and sock.size == shelf.size and sock.dyed_in == shelf.bath
    )
    expect (shelf.pairs, shelf.has_odd_sock) == (socks / 2, socks % 2 == 1)
  }
}

fn Game.compare_bath_lists(self) {
  for bath in 0..@model.baths.size {
    if @model.has_run(bath) { continue }
    booked = @model.socks.filter(sock => sock.booked_on == bath and not sock.is_rejected)
    is_listed = booked.any(sock => not @model.orders[sock.order].is_closed)
    expect @factory.open_baths().has(bath) == is_listed

    due = booked.filter(
      sock => sock.stage == Int(Stage.dyeing) or not @model.orders[sock.order].is_closed
    )
    cards = @factory.cards_on(bath)
    expect cards.sum(card => card.part.socks.total()) == due.size
    expect cards.map(card => card.id).all(id => due.any(sock => sock.card == id))
  }
}

test "a bath lists every sock that it would dye, and the open orders' that are on their way" (
  steps: List<Step>,
) {
  var game = play([:start(1, 5, none, 5, 0), :count_onward(0, 0, 1)])
  for step in steps {
    game.take_step(step)
    game.compare_bath_lists()
  }
}

fn Game.compare_queue(self) {
  (cards, lineup) = (@factory.queued(), Lineup(@factory, @model.today))
  expected = @knitting.forecast(@model)
  expect cards.map(card => card.id.lot) == expected.map(turn => turn.lot)
  expect lineup.busy_lines == expected.count(turn => turn.waits_until is none)
  for place, card in cards {
    expect lineup.waits_until(card) == expected[place].waits_until

    // No lot here takes over a day to close its toes.
    ready_day = lineup.schedule.ready_day(lineup.timed(card))
    expect ready_day == workdays.plus(expected[place].last_day, 2)
  }
}

// These are for the tests of the queue, which want lots that take days and stay in knitting.
type QueueStep =
  | start(order: Pick, socks: Few, way: Pick)
  | count_some(card: Pick, staying: Few?)
  | take_back(lot: Pick)
  | move_card(lot: Pick, above: Pick?)
  | next_day
  | other(Step)

fn Game.with_lines(lines: Pick) -> Game {
  play([:set_lines(lines, 30), :start(1, 40, none, 40, 0), :start(2, 70, none, 1, 0)])
}

fn Game.take_queue_step(edit self, step: QueueStep) {
  match step {
    :start(order, socks, way) => @start(order % 3, medium(socks), way)
    :count_some(card, staying) => {
      cards = @factory.queued()
      if not cards.is_empty() { @count(cards[card % cards.size].id, 0, staying else 0) }
    }
    :take_back(lot) => @take_step(:take_back(lot))
    :move_card(lot, above) => @take_step(:move_card(lot, above))
    :next_day => @take_step(:wait(1))
    :other(other) => @take_step(other)
  }
}

test "the queue and its days are those of a model that knits a day at a time" (
  lines: Pick,
  steps: List<QueueStep>,
) {
  var game = Game.with_lines(lines)
  for step in steps {
    game.take_queue_step(step)
    game.compare_queue()
  }

  expect Factory.from_saved(json.encode(game.factory)) == game.factory
}

// By the model, this has the days that each card would be late for a bath that has yet to run.
fn Game.days_late(self) -> Map<Int, Int> {
  in_knitting = @model.socks.filter(sock => sock.stage == 0 and not sock.is_rejected)
  baths = Map.of(in_knitting, sock => (sock.card.lot, sock.booked_on))
  var late = Map<Int, Int>()
  for turn in @knitting.forecast(@model) {
    bath = baths[turn.lot]
    spare = workdays.between(turn.last_day, @model.baths[bath].day) - 2
    late[turn.lot] = if @model.has_run(bath) { 0 } else { max(0, -spare) }
  }

  late
}

fn Game.expect_delays_since(self, before: Game) {
  now = @days_late()
  later = before.days_late()
    .filter_map((lot, days) => if now[lot] > days { some((lot, now[lot])) } else { none })
  delays = standing.delays(before.factory, @factory, @model.today)
  expect delays.map(it => (it.card.lot, it.days)) == later
}

test "a move names just the cards that it makes later for their baths" (
  lines: Pick,
  steps: List<QueueStep>,
  lot: Pick,
  above: Pick?,
) {
  var game = Game.with_lines(lines)
  for step in steps { game.take_queue_step(step) }
  before = copy game
  game.take_step(:move_card(lot, above))
  game.expect_delays_since(before)
}

test "a new lot gets the dates that its plan showed, and names or spares the other cards" (
  lines: Pick,
  steps: List<QueueStep>,
  socks: Few,
  turn: Turn,
) {
  set_time_limit(120s)
  var game = Game.with_lines(lines)
  for step in steps { game.take_queue_step(step) }
  if game.model.orders[0].is_closed { game.take_step(:close_or_reopen(0)) }
  today = game.model.today
  lineup = Lineup(game.factory, today)
  for way in CatchUp(game.factory, 0, medium(socks), lineup, turn: turn).ways {
    var after = copy game
    after.start_by(way, 0, medium(socks))
    after.compare_queue()
    after.expect_delays_since(game)

    (now, cards) = (Lineup(after.factory, today), after.factory.queued())
    card = cards[if turn == :first { 0 } else { cards.size - 1 }]
    route = lineup.schedule.route(socks, catch_up.start_day(lineup, turn), way.dyed_on)
    expect card.id.lot == game.model.next_lot
    expect (now.waits_until(card) else workdays.plus(today, 0)) == route[0].first
    expect after.factory.baths[card.part.bath].day == way.dyed_on == route[2].first
    expect now.schedule.finish_day(now.timed(card), way.dyed_on) == way.finished_on
    expect standing.timing(after.factory, now, card) is :on_time(_)
    if turn == :first { continue }

    for other in game.factory.queued() {
      expect now.timed(other) == lineup.timed(other)
      expect now.waits_until(other) == lineup.waits_until(other)
    }
  }
}

test "with lines blank, every card has the dates of its own socks, whatever is done" (
  steps: List<QueueStep>,
) {
  var game = Game.with_lines(0)
  for step in steps {
    if step is :other(:set_lines(_, _)) { continue }
    game.take_queue_step(step)
    lineup = Lineup(game.factory, game.model.today)
    expect lineup.has_free_line()
    for card in game.factory.cards() {
      expect lineup.schedule.ready_day(lineup.timed(card)) == lineup.schedule.ready_day(card.part)
    }
  }
}

fn Game.compare_losses(self) {
  for stage in stages.working {
    counted = @model.counted_at(Int(stage))
    rejected = counted.count(sock => sock.stage == Int(stage))
    expect losses.sample(@factory, stage, none) == losses.Sample { counted: counted.size, rejected }
  }
}

test "the losses go by the model's counts, whatever has been left behind" (steps: List<Step>) {
  var game = play([])
  for step in steps {
    game.take_step(step)
    game.compare_losses()
  }
}

test "the cards, the totals, the pairs and the odd socks are those of the model" (
  steps: List<Step>,
) {
  var game = play([])
  for step in steps {
    game.take_step(step)
    game.compare_cards()
    game.compare_totals()
  }
}

test "socks that were rebooked, joined and all rejected come back on their new bath" {
  play([
    :count(0, 1, 0), :count(1, 5, 0), :count(1, 1, 9), :book_new_bath(1, 1), :take_back(1),
    :count(1, 9, 0), :count(1, 9, 0), :take_back(1),
  ]).compare_cards()
}

test "rejects that are corrected to good join their card, on the bath that it has now" {
  game = play([
    :count(1, 3, 0), :count(1, 6, 6), :book_new_bath(1, 1), :take_back(1), :correct(1, 0, false),
  ])
  expect game.factory.lots[1].parts.map(part => (part.socks, part.bath)) == [(BySize(3, 15, 0), 1)]
  game.compare_cards()
}

fn Game.try_every_order_of(self, steps: [Step], length: Int) {
  if length == 0 { return }
  for step in steps {
    var next = copy self
    next.take_step(step)
    next.compare_cards()
    if next.factory != @factory { next.try_every_order_of(steps, length - 1) }
  }
}

// Random steps seldom take a count back just after a shared bath has run.
test "two lots that share a bath agree with the model, in every run of six steps around it" {
  var game = Game(medium(3), medium(1))
  for card in [0, 1] { game.take_step(:count(card, 0, 0)) }
  game.try_every_order_of(
    [
      :count(0, 0, 1), :count(1, 0, 0), :count(1, 1, 0), :count(2, 0, 0), :take_back(0),
      :take_back(1), :book_new_bath(1, 1), :join_bath(1, 0), :correct(1, 0, false),
      :correct(1, 1, false),
    ],
    6,
  )
}

// Random steps seldom change a colour while two orders share a bath, or just after.
test "two orders that share a bath agree with the model, in every run of five steps with colours" {
  var game = Game(medium(3), medium(1))
  for step in [Step.remove(1), :start(1, 1, none, 1, 0), :count(1, 0, 0)] { game.take_step(step) }
  expect game.factory.cards_on(0).map(card => card.order) == [0, 1]
  game.try_every_order_of(
    [
      :recolour(0, 1), :recolour(1, 1), :count(0, 0, 0), :count(0, 1, 9), :count(1, 0, 0),
      :count(1, 9, 0), :book_new_bath(0, 1), :join_bath(1, 1), :take_back(0), :take_back(2),
      :correct(0, 0, false),
    ],
    5,
  )
}

test "a forecast has each sock's chance of passing the stages that it has left" (
  steps: List<Step>,
) {
  Game { factory, model, .. } = play(steps)
  rates = List.filled_by(finished, stage => model.pass_rate("Rib", stage))
  for line in Standing(factory, 0, :usual, Lineup(factory, model.today)).lines {
    socks = model.socks.filter(
      sock => sock.order == 0 and sock.size == line.size and not sock.is_rejected
    )
    var average = 0.0
    for sock in socks {
      var chance = 1.0
      for rate in rates[sock.stage..] { chance *= rate }
      average += chance
    }

    // The rates are kept in millionths, and each bath's survivors are rounded down.
    slack = F64(socks.size) * 0.00001
    baths = Set.of(socks.map(sock => model.expected_bath(sock))).size
    expect average - F64(baths) - slack <= F64(2 * line.expected + line.odd) <= average + slack
  }
}

test "a forecast lies between the finished pairs and what the socks could make" (
  steps: List<Step>,
  outlook: Outlook,
) {
  game = play(steps)
  for line in Standing(game.factory, 0, outlook, Lineup(game.factory, game.model.today)).lines {
    left = game.model.socks.count(
      sock => sock.order == 0 and sock.size == line.size and not sock.is_rejected
    )
    expect line.finished <= line.expected and 2 * line.expected + line.odd <= left
  }
}

test "every way that's offered can be taken, catches its bath and ends the shortfall" (
  steps: List<Step>,
  outlook: Outlook,
  days: Pick,
) {
  game = play(steps)
  (before, today) = (game.factory, game.model.today + days)
  short = Standing(before, 0, outlook, Lineup(before, today))
  (some(socks), some(plan)) = (short.proposal, short.catch_up) else return
  expect plan.best.made_late.is_empty()

  for way in plan.ways {
    after = Change.start_lot(0, socks, way).applied_to(before, today)
    expect Standing(after, 0, outlook, Lineup(after, today)).proposal == BySize {}
    started = Card {
      id: first_part(after.lots[before.lots.size].number),
      order: 0,
      part: after.lots[before.lots.size].parts[0],
    }

    expect standing.timing(after, Lineup(after, today), started) is :on_time(_)
  }
}

fn finish_of(factory: Factory, order: Size, today: Day) -> Day {
  Standing(factory, order, :usual, Lineup(factory, today)).finish_day else today
}

test "a way never makes another order late without naming it" (
  steps: List<Step>,
  socks: schedule.SocksADay,
) {
  game = play(steps)
  (before, today) = (game.factory, game.model.today)
  for way in CatchUp(before, 0, medium(socks), Lineup(before, today)).ways {
    after = Change.start_lot(0, medium(socks), way).applied_to(before, today)
    for other in 1..3 {
      limit = max(before.orders[other].due, finish_of(before, other, today))
      expect way.made_late.has(other) or finish_of(after, other, today) <= limit
    }
  }
}

// Whether the socks of order 0 that are finished, or due to be by this day, should make its pairs.
fn Game.has_enough_by(self, day: Day, outlook: Outlook) -> Bool {
  lineup = Lineup(@factory, @model.today)
  survival = losses.survival(@factory, "Rib", outlook)
  var chances = Map<(SockSize, Size?), Int>()
  for card in @factory.cards().filter(it => it.order == 0) {
    bath = card.part.bath
    dyed_on = if @model.has_run(bath) { @model.today } else { @model.baths[bath].day }
    if lineup.schedule.finish_day(lineup.timed(card), dyed_on) > day { continue }
    for sock in @model.on_card(card.id) {
      chances.get_or_insert((sock.size, @model.expected_bath(sock)), 0) += survival.from(
        card.part.stage
      )
    }
  }

  SockSize.all.all(
    size => @model.orders[0].pairs.at(size)
      <= chances
        .map((kind, millionths) => if kind.0 == size { millionths / 2_000_000 } else { 0 })
        .sum()
  )
}

// The order is for up to all the pairs that are expected, so it may need any of its cards or none.
test "an order is finished on the first day that has enough pairs, and is only late by that day" (
  steps: List<Step>,
  outlook: Outlook,
  ninths: (Pick, Pick, Pick),
  due_in: Pick,
) {
  var game = play([:set_lines(1, 150), :start(0, 90, 90, 90, 1), :start(0, 61, 7, 33, 2)] + steps)
  today = game.model.today
  lines = Standing(game.factory, 0, outlook, Lineup(game.factory, today)).lines
  shares = [ninths.0, ninths.1, ninths.2]
  pairs = BySize.from(size => lines[Int(size)].expected * shares[Int(size)] / 9)
  if pairs.total() == 0 { return }
  order = Order { ..game.model.orders[0], pairs, due: today + 2 * due_in, is_closed: false }
  game.model.orders[0] = order
  game.factory.change_order(0, order)

  Standing { status, finish_day, .. } =
    Standing(game.factory, 0, outlook, Lineup(game.factory, today))
  if status == :complete { return }
  day = finish_day else panic("it has socks on the floor")
  expect game.has_enough_by(day, outlook) and not game.has_enough_by(day - 1, outlook)
  expect status == :bath_trouble or status == if day > order.due { :late } else { :covered }
}

test "no sock of a covered order is bound for a bath that has run or gone, and enough are in time" (
  steps: List<Step>,
) {
  var game = Game(BySize(150, 80, 120), BySize(30, 30, 30))
  for step in steps {
    game.take_step(step)
    Standing { status, order, .. } =
      Standing(game.factory, 0, :usual, Lineup(game.factory, game.model.today))
    if status != :covered or order.is_closed { continue }
    for sock in game.model.socks {
      if sock.order != 0 or sock.is_rejected or sock.stage >= Int(Stage.dyeing) { continue }
      expect not game.model.has_run(sock.booked_on)
      expect game.model.today < game.model.baths[sock.booked_on].day
    }

    // Only spare socks can be bound for a bath that's too late.
    in_time = by_size(
      game.model.socks.filter(
        sock => sock.order == 0
          and not sock.is_rejected
          and (sock.stage >= Int(Stage.dyeing) or game.model.baths[sock.booked_on].day < order.due)
      )
    )
    expect SockSize.all.all(size => in_time.at(size) >= 2 * order.pairs.at(size))
    expect game.has_enough_by(order.due, :usual)
  }
}

test "any factory can be saved and read back" (steps: List<Step>) {
  played = play(steps).factory
  expect Factory.from_saved(json.encode(played)) == played
}
