// A game makes each change on both the factory and the slow models, and compares them.
import ./catch_up { CatchUp, Way }
import ./changes { Change }
import ./factory { Booking, Factory, Order, PartId }
import ./fixtures { medium, monday, order_of }
import ./ledger { Balance }
import ./lines { Lines }
import ./lineup { Lineup, Turn }
import ./losses { Outlook }
import ./lots { Tally }
import ./model { Model, by_size, finished, pair_one_by_one }
import ./queue_model { QueueModel }
import ./schedule { Pace }
import ./shades { Shade }
import ./sizes { BySize, SockSize }
import ./stages { Stage }
import ./standing
import ./workdays { Day }

pub type Pick = Int where 0 <= it <= 9
pub type Few = Int where 1 <= it <= 150

pub type Step =
  | start(order: Pick, small: Few, middle: Few?, large: Few, way: Pick)
  | count(card: Pick, rejected: Pick, staying: Pick)
  | count_onward(card: Pick, rejected: Pick, stages: Pick)
  | correct(lot: Pick, rejected: Pick, may_be_too_many: Bool)
  | take_back(lot: Pick)
  | remove(lot: Pick)
  | book_new_bath(card: Pick, days_on: Pick)
  | join_bath(card: Pick, bath: Pick)
  | move_bath(bath: Pick, days_on: Pick)
  | close_or_reopen(order: Pick)
  | recolour(order: Pick, shade: Pick)
  | set_lines(lines: Pick, daily: Few)
  | move_card(lot: Pick, above: Pick?)
  | wait(days: Pick)

// These are for the tests of the queue, which want lots that take days and stay in knitting.
pub type QueueStep =
  | start(order: Pick, socks: Few, way: Pick)
  | count_some(card: Pick, staying: Few?)
  | take_back(lot: Pick)
  | move_card(lot: Pick, above: Pick?)
  | next_day
  | other(Step)

pub data Game { factory: Factory, model: Model, knitting: QueueModel = QueueModel {} }

// Lots 101 and 102 are for order 0, and share a bath. Order 1 has the same colour, and order 2 has
// the same style.
pub fn Game.new(first: BySize, second: BySize) -> Game {
  var game = Game { factory: Factory(), model: Model { today: monday } }
  for (style, shade) in [("Rib", Shade.navy), ("Trail", :navy), ("Rib", :wine)] {
    order = order_of(BySize(60, 30, 45), style: style, shade: shade)
    game.model.orders.push(order)
    game.make(:add_order(order), true)
  }

  for socks in [first, second] { game.start(0, socks, 0) }
  game
}

pub fn play(steps: [Step]) -> Game {
  var game = Game(BySize(101, 0, 7), BySize(3, 15, 0))
  for step in steps { game.take_step(step) }
  game
}

pub fn Game.with_lines(lines: Pick) -> Game {
  play([:set_lines(lines, 30), :start(1, 40, none, 40, 0), :start(2, 70, none, 1, 0)])
}

// A day that's chosen may be yesterday, and a bath or a lot may be one that isn't there.
pub fn Game.take_step(edit self, step: Step) {
  (yesterday, baths, lots) = (@model.today - 1, @model.baths.size + 1, @model.next_lot - 101)
  match step {
    :start(order, small, middle, large, way) =>
      @start(order % 3, BySize(small, middle else 0, large), way)
    :count(card, rejected, staying) => @count(@pick(card) else return, rejected, staying)
    :count_onward(card, rejected, stages) => {
      id = @pick(card) else return
      for _ in 0..=stages { @count(id, rejected, 0) }
    }
    :correct(pick, rejects, may_be_too_many) => {
      lot = 101 + pick % lots
      counted = by_size(@model.last_counted(lot))
      spare = if may_be_too_many { 1 } else { 0 }
      rejected = BySize.from(size => min(rejects, counted.at(size) + spare))
      is_allowed = @model.correct(lot, rejected)
      @make(:correct(lot, rejected), is_allowed)
    }
    :take_back(pick) => {
      lot = 101 + pick % lots
      is_allowed = @model.take_back(lot)
      @make(:take_back(lot), is_allowed)
    }
    :remove(pick) => {
      lot = 101 + pick % lots
      is_allowed = @model.remove(lot)
      @make(:remove_lot(lot), is_allowed)
    }
    :book_new_bath(card, days_on) => @rebook(card, :new_bath(yesterday + days_on))
    :join_bath(card, bath) => @rebook(card, :join(bath % baths))
    :move_bath(bath, days_on) => {
      is_allowed = @model.move_bath(bath % baths, yesterday + days_on)
      @make(:move_bath(bath % baths, yesterday + days_on), is_allowed)
    }
    :close_or_reopen(pick) => {
      (order, was_closed) = (pick % 3, @model.orders[pick % 3].is_closed)
      @model.orders[order].is_closed = not was_closed
      @make(if was_closed { :reopen_order(order) } else { :close_order(order) }, true)
    }
    :recolour(pick, colour) => {
      (order, shade) = (pick % 3, [Shade.navy, :wine, :yellow][colour % 3])
      edited = Order { ..@model.orders[order], shade }
      is_allowed = @model.recolour(order, shade)
      @make(:change_order(order, edited), is_allowed)
    }
    :move_card(pick, other) => {
      (lot, above) = (101 + pick % lots, other.map(it => 101 + it % lots))
      queued = @knitting.forecast(@model).map(stint => stint.lot)
      is_allowed = queued.has(lot) and above != lot and queued.has(above else lot)
      @make(:move_card(lot, above), is_allowed)
    }
    :set_lines(pick, daily) => {
      @make(:set_pace(Pace { knitting: daily, lines: Lines.of(pick % 4) }), true)
    }
    :wait(days) => {
      for day in @model.today..@model.today + days { @knitting.work_on(day) }
      @model.today += days
    }
  }
}

pub fn Game.take_queue_step(edit self, step: QueueStep) {
  match step {
    :start(order, socks, way) => @start(order % 3, medium(socks), way)
    :count_some(card, staying) => {
      cards = @factory.queued()
      if not cards.is_empty() { @count(cards[card % cards.size].id, 0, staying else 0) }
    }
    :take_back(lot) => @take_step(:take_back(lot))
    :move_card(lot, above) => @take_step(:move_card(lot, above))
    :next_day => @take_step(:wait(1))
    :other(other) => @take_step(other)
  }
}

pub fn Game.try_every_order_of(self, steps: [Step], length: Int) {
  if length == 0 { return }
  for step in steps {
    var next = copy self
    next.take_step(step)
    next.compare_cards()
    if next.factory != @factory { next.try_every_order_of(steps, length - 1) }
  }
}

fn Game.pick(self, card: Pick) -> PartId? {
  cards = @factory.cards()
  if cards.is_empty() { none } else { cards[card % cards.size].id }
}

// The factory has to accept just the changes that the model allows.
fn Game.make(edit self, change: Change, is_allowed: Bool) {
  @factory = change.applied_to(copy @factory, @model.today) catch _ {
    expect not is_allowed
    return
  }

  expect is_allowed
  @knitting.follow(change, @model)
}

fn Game.start(edit self, order: Size, socks: BySize, pick: Pick) {
  turn: Turn = if pick >= 6 { :first } else { :last }
  ways = CatchUp(@factory, order, socks, Lineup(@factory, @model.today), turn: turn).ways
  @start_by(ways[pick % ways.size], order, socks)
}

pub fn Game.start_by(edit self, way: Way, order: Size, socks: BySize) {
  if way.dyeing is :hold(held) {
    expect @model.baths[held].day >= @model.today and @model.move_bath(held, way.dyed_on)
  }

  expect @model.start(order, socks, match way.dyeing {
    :share(bath) | :hold(bath) | :join(bath) => :join(bath)
    :alone => :new_bath(way.dyed_on)
  })

  @make(:start_lot(order, socks, way), true)
}

fn Game.count(edit self, id: PartId, rejected: Pick, staying: Int) {
  here = by_size(@model.on_card(id))
  tally = Tally {
    good: BySize.from(size => max(0, here.at(size) - rejected - staying)),
    rejected: BySize.from(size => min(rejected, here.at(size))),
  }

  is_allowed = @model.count(id, rejected, staying)
  @make(:count(id, tally), is_allowed)
}

fn Game.rebook(edit self, card: Pick, booking: Booking) {
  id = @pick(card) else return
  is_allowed = @model.rebook(id, booking)
  @make(:rebook(id, booking), is_allowed)
}

pub fn Game.compare_cards(self) {
  expect (@factory.orders, @factory.baths) == (@model.orders, @model.baths)
  cards = @factory.cards()
  expect cards.sum(card => card.part.socks.total())
    == @model.socks.count(sock => not sock.is_rejected and not @model.orders[sock.order].is_closed)

  for card in cards {
    socks = @model.on_card(card.id)
    expect by_size(socks) == card.part.socks

    dyed_in: Size? = if @factory.is_dyed(card.part) { card.part.bath } else { none }
    shown = (card.order, Int(card.part.stage), card.part.bath, dyed_in)
    expect socks.all(sock => (sock.order, sock.stage, sock.booked_on, sock.dyed_in) == shown)
    expect @factory.has_missed_bath(card.part)
      == (dyed_in is none and @model.has_run(card.part.bath))
  }
}

pub fn Game.compare_totals(self) {
  good = @model.socks.filter(sock => sock.stage == finished)
  balance = Balance(@factory.lots)
  expect (balance.knitted, balance.good) == (@model.socks.size, good.size)
  expect balance.rejected == @model.socks.count(sock => sock.is_rejected)

  shelves = ledger.shelves(@factory)
  for order in 0..3 {
    own = shelves.filter(shelf => shelf.order == order)
    expect pair_one_by_one(good.filter(sock => sock.order == order))
      == (own.sum(shelf => shelf.pairs), own.count(shelf => shelf.has_odd_sock))
  }

  for shelf in shelves {
    socks = good.count(
      sock => sock.order == shelf.order and sock.size == shelf.size and sock.dyed_in == shelf.bath
    )
    expect (shelf.pairs, shelf.has_odd_sock) == (socks / 2, socks % 2 == 1)
  }
}

pub fn Game.compare_bath_lists(self) {
  for bath in 0..@model.baths.size {
    if @model.has_run(bath) { continue }
    booked = @model.socks.filter(sock => sock.booked_on == bath and not sock.is_rejected)
    is_listed = booked.any(sock => not @model.orders[sock.order].is_closed)
    expect @factory.open_baths().has(bath) == is_listed

    due = booked.filter(
      sock => sock.stage == Int(Stage.dyeing) or not @model.orders[sock.order].is_closed
    )
    cards = @factory.cards_on(bath)
    expect cards.sum(card => card.part.socks.total()) == due.size
    expect cards.map(card => card.id).all(id => due.any(sock => sock.card == id))
  }
}

pub fn Game.compare_losses(self) {
  for stage in stages.working {
    counted = @model.counted_at(Int(stage))
    rejected = counted.count(sock => sock.stage == Int(stage))
    expect losses.sample(@factory, stage, none) == losses.Sample { counted: counted.size, rejected }
  }
}

pub fn Game.compare_queue(self) {
  (cards, lineup) = (@factory.queued(), Lineup(@factory, @model.today))
  expected = @knitting.forecast(@model)
  expect cards.map(card => card.id.lot) == expected.map(stint => stint.lot)
  expect lineup.busy_lines == expected.count(stint => stint.waits_until is none)
  for place, card in cards {
    expect lineup.waits_until(card) == expected[place].waits_until

    // No lot here takes over a day to close its toes.
    ready_day = lineup.ready_day(card)
    expect ready_day == workdays.plus(expected[place].last_day, 2)
  }
}

pub fn Game.expect_delays_since(self, before: Game) {
  now = @days_late()
  later = before.days_late()
    .filter_map((lot, days) => if now[lot] > days { some((lot, now[lot])) } else { none })
  delays = standing.delays(before.factory, @factory, @model.today)
  expect delays.map(it => (it.card.lot, it.days)) == later
}

// By the model, this has the days that each card would be late for a bath that has yet to run.
fn Game.days_late(self) -> Map<Int, Int> {
  in_knitting = @model.socks.filter(sock => sock.stage == 0 and not sock.is_rejected)
  baths = Map.of(in_knitting, sock => (sock.card.lot, sock.booked_on))
  var late = Map<Int, Int>()
  for stint in @knitting.forecast(@model) {
    bath = baths[stint.lot]
    spare = workdays.between(stint.last_day, @model.baths[bath].day) - 2
    late[stint.lot] = if @model.has_run(bath) { 0 } else { max(0, -spare) }
  }

  late
}

// Whether the socks of order 0 that are finished, or due to be by this day, should make its pairs.
pub fn Game.has_enough_by(self, day: Day, outlook: Outlook) -> Bool {
  lineup = Lineup(@factory, @model.today)
  survival = losses.survival(@factory, "Rib", outlook)
  var chances = Map<(SockSize, Size?), Int>()
  for card in @factory.cards().filter(it => it.order == 0) {
    bath = card.part.bath
    dyed_on = if @model.has_run(bath) { @model.today } else { @model.baths[bath].day }
    if lineup.finish_day(card, dyed_on) > day { continue }
    for sock in @model.on_card(card.id) {
      chances.get_or_insert((sock.size, @model.expected_bath(sock)), 0) += survival.from(
        card.part.stage
      )
    }
  }

  SockSize.all.all(
    size => @model.orders[0].pairs.at(size)
      <= chances
        .map((kind, millionths) => if kind.0 == size { millionths / 2_000_000 } else { 0 })
        .sum()
  )
}
