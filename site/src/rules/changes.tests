// Plays random changes against a model that follows each sock by itself.
import json
import ./catch_up { CatchUp }
import ./factory { Card }
import ./fixtures { first_part, medium }
import ./game { Few, Game, Pick, QueueStep, Step, play }
import ./lineup { Turn }
import ./model { by_size, finished }
import ./schedule { Job }
import ./sizes { SockSize }

test "a bath lists every sock that it would dye, and the open orders' that are on their way" (
  steps: List<Step>,
) {
  var game = play([:start(1, 5, none, 5, 0), :count_onward(0, 0, 1)])
  for step in steps {
    game.take_step(step)
    game.compare_bath_lists()
  }
}

test "the queue and its days are those of a model that knits a day at a time" (
  lines: Pick,
  steps: List<QueueStep>,
) {
  var game = Game.with_lines(lines)
  for step in steps {
    game.take_queue_step(step)
    game.compare_queue()
  }

  expect Factory.from_saved(json.encode(game.factory)) == game.factory
}

test "a move names just the cards that it makes later for their baths" (
  lines: Pick,
  steps: List<QueueStep>,
  lot: Pick,
  above: Pick?,
) {
  var game = Game.with_lines(lines)
  for step in steps { game.take_queue_step(step) }
  before = copy game
  game.take_step(:move_card(lot, above))
  game.expect_delays_since(before)
}

test "a new lot gets the dates that its plan showed, and names or spares the other cards" (
  lines: Pick,
  steps: List<QueueStep>,
  socks: Few,
  turn: Turn,
) {
  set_time_limit(120s)
  var game = Game.with_lines(lines)
  for step in steps { game.take_queue_step(step) }
  if game.model.orders[0].is_closed { game.take_step(:close_or_reopen(0)) }
  today = game.model.today
  lineup = Lineup(game.factory, today)
  for way in CatchUp(game.factory, 0, medium(socks), lineup, turn: turn).ways {
    var after = copy game
    after.start_by(way, 0, medium(socks))
    after.compare_queue()
    after.expect_delays_since(game)

    (now, cards) = (Lineup(after.factory, today), after.factory.queued())
    card = cards[if turn == :first { 0 } else { cards.size - 1 }]
    route = lineup.schedule.route(socks, lineup.start_day(turn), way.dyed_on)
    expect card.id.lot == game.model.next_lot
    expect (now.waits_until(card) else workdays.plus(today, 0)) == route[0].first
    expect after.factory.baths[card.part.bath].day == way.dyed_on == route[2].first
    expect now.finish_day(card, way.dyed_on) == way.finished_on
    expect standing.timing(after.factory, now, card) is :on_time(_)
    if turn == :first { continue }

    for other in game.factory.queued() {
      expect now.job_of(other) == lineup.job_of(other)
      expect now.waits_until(other) == lineup.waits_until(other)
    }
  }
}

test "with lines blank, every card has the dates of its own socks, whatever is done" (
  steps: List<QueueStep>,
) {
  var game = Game.with_lines(0)
  for step in steps {
    if step is :other(:set_lines(_, _)) { continue }
    game.take_queue_step(step)
    lineup = Lineup(game.factory, game.model.today)
    expect lineup.has_free_line()
    for card in game.factory.cards() {
      own = Job { socks: card.part.socks, stage: card.part.stage, since: card.part.since }
      expect lineup.ready_day(card) == lineup.schedule.ready_day(own)
    }
  }
}

test "the losses go by the model's counts, whatever has been left behind" (steps: List<Step>) {
  var game = play([])
  for step in steps {
    game.take_step(step)
    game.compare_losses()
  }
}

test "the cards, the totals, the pairs and the odd socks are those of the model" (
  steps: List<Step>,
) {
  var game = play([])
  for step in steps {
    game.take_step(step)
    game.compare_cards()
    game.compare_totals()
  }
}

test "socks that were rebooked, joined and all rejected come back on their new bath" {
  play([
    :count(0, 1, 0), :count(1, 5, 0), :count(1, 1, 9), :book_new_bath(1, 1), :take_back(1),
    :count(1, 9, 0), :count(1, 9, 0), :take_back(1),
  ]).compare_cards()
}

test "rejects that are corrected to good join their card, on the bath that it has now" {
  game = play([
    :count(1, 3, 0), :count(1, 6, 6), :book_new_bath(1, 1), :take_back(1), :correct(1, 0, false),
  ])
  expect game.factory.lots[1].parts.map(part => (part.socks, part.bath)) == [(BySize(3, 15, 0), 1)]
  game.compare_cards()
}

// Random steps seldom take a count back just after a shared bath has run.
test "two lots that share a bath agree with the model, in every run of six steps around it" {
  var game = Game(medium(3), medium(1))
  for card in [0, 1] { game.take_step(:count(card, 0, 0)) }
  game.try_every_order_of(
    [
      :count(0, 0, 1), :count(1, 0, 0), :count(1, 1, 0), :count(2, 0, 0), :take_back(0),
      :take_back(1), :book_new_bath(1, 1), :join_bath(1, 0), :correct(1, 0, false),
      :correct(1, 1, false),
    ],
    6,
  )
}

// Random steps seldom change a colour while two orders share a bath, or just after.
test "two orders that share a bath agree with the model, in every run of five steps with colours" {
  var game = Game(medium(3), medium(1))
  for step in [Step.remove(1), :start(1, 1, none, 1, 0), :count(1, 0, 0)] { game.take_step(step) }
  expect game.factory.cards_on(0).map(card => card.order) == [0, 1]
  game.try_every_order_of(
    [
      :recolour(0, 1), :recolour(1, 1), :count(0, 0, 0), :count(0, 1, 9), :count(1, 0, 0),
      :count(1, 9, 0), :book_new_bath(0, 1), :join_bath(1, 1), :take_back(0), :take_back(2),
      :correct(0, 0, false),
    ],
    5,
  )
}

test "a forecast has each sock's chance of passing the stages that it has left" (
  steps: List<Step>,
) {
  Game { factory, model, .. } = play(steps)
  rates = List.filled_by(finished, stage => model.pass_rate("Rib", stage))
  for figures in Standing(factory, 0, :usual, Lineup(factory, model.today)).by_size {
    socks = model.socks.filter(
      sock => sock.order == 0 and sock.size == figures.size and not sock.is_rejected
    )
    var average = 0.0
    for sock in socks {
      var chance = 1.0
      for rate in rates[sock.stage..] { chance *= rate }
      average += chance
    }

    // The rates are kept in millionths, and each bath's survivors are rounded down.
    slack = F64(socks.size) * 0.00001
    baths = Set.of(socks.map(sock => model.expected_bath(sock))).size
    expect average - F64(baths) - slack
      <= F64(2 * figures.expected + figures.odd)
      <= average + slack
  }
}

test "a forecast lies between the finished pairs and what the socks could make" (
  steps: List<Step>,
  outlook: Outlook,
) {
  game = play(steps)
  for figures in Standing(
    game.factory,
    0,
    outlook,
    Lineup(game.factory, game.model.today),
  ).by_size {
    left = game.model.socks.count(
      sock => sock.order == 0 and sock.size == figures.size and not sock.is_rejected
    )
    expect figures.finished <= figures.expected and 2 * figures.expected + figures.odd <= left
  }
}

test "every way that's offered can be taken, catches its bath and ends the shortfall" (
  steps: List<Step>,
  outlook: Outlook,
  days: Pick,
) {
  game = play(steps)
  (before, today) = (game.factory, game.model.today + days)
  short = Standing(before, 0, outlook, Lineup(before, today))
  (some(socks), some(plan)) = (short.proposal, short.catch_up) else return
  expect plan.best.made_late.is_empty()

  for way in plan.ways {
    after = Change.start_lot(0, socks, way).applied_to(before, today)
    expect Standing(after, 0, outlook, Lineup(after, today)).proposal == BySize {}
    started = Card {
      id: first_part(after.lots[before.lots.size].number),
      order: 0,
      part: after.lots[before.lots.size].parts[0],
    }

    expect standing.timing(after, Lineup(after, today), started) is :on_time(_)
  }
}

fn finish_of(factory: Factory, order: Size, today: Day) -> Day {
  Standing(factory, order, :usual, Lineup(factory, today)).finish_day else today
}

test "a way never makes another order late without naming it" (
  steps: List<Step>,
  socks: schedule.SocksADay,
) {
  game = play(steps)
  (before, today) = (game.factory, game.model.today)
  for way in CatchUp(before, 0, medium(socks), Lineup(before, today)).ways {
    after = Change.start_lot(0, medium(socks), way).applied_to(before, today)
    for other in 1..3 {
      limit = max(before.orders[other].due, finish_of(before, other, today))
      expect way.made_late.has(other) or finish_of(after, other, today) <= limit
    }
  }
}

// The order is for up to all the pairs that are expected, so it may need any of its cards or none.
test "an order is finished on the first day that has enough pairs, and is only late by that day" (
  steps: List<Step>,
  outlook: Outlook,
  ninths: (Pick, Pick, Pick),
  due_in: Pick,
) {
  var game = play([:set_lines(1, 150), :start(0, 90, 90, 90, 1), :start(0, 61, 7, 33, 2)] + steps)
  today = game.model.today
  figures = Standing(game.factory, 0, outlook, Lineup(game.factory, today)).by_size
  shares = [ninths.0, ninths.1, ninths.2]
  pairs = BySize.from(size => figures[Int(size)].expected * shares[Int(size)] / 9)
  if pairs.total() == 0 { return }
  order = Order { ..game.model.orders[0], pairs, due: today + 2 * due_in, is_closed: false }
  game.model.orders[0] = order
  game.factory.change_order(0, order)

  Standing { status, finish_day, .. } =
    Standing(game.factory, 0, outlook, Lineup(game.factory, today))
  if status == :complete { return }
  day = finish_day else panic("it has socks on the floor")
  expect game.has_enough_by(day, outlook) and not game.has_enough_by(day - 1, outlook)
  expect status == :bath_trouble or status == if day > order.due { :late } else { :covered }
}

test "no sock of a covered order is bound for a bath that has run or gone, and enough are in time" (
  steps: List<Step>,
) {
  var game = Game(BySize(150, 80, 120), BySize(30, 30, 30))
  for step in steps {
    game.take_step(step)
    Standing { status, order, .. } =
      Standing(game.factory, 0, :usual, Lineup(game.factory, game.model.today))
    if status != :covered or order.is_closed { continue }
    for sock in game.model.socks {
      if sock.order != 0 or sock.is_rejected or sock.stage >= Int(Stage.dyeing) { continue }
      expect not game.model.has_run(sock.booked_on)
      expect game.model.today < game.model.baths[sock.booked_on].day
    }

    // Only spare socks can be bound for a bath that's too late.
    in_time = by_size(
      game.model.socks.filter(
        sock => sock.order == 0
          and not sock.is_rejected
          and (sock.stage >= Int(Stage.dyeing) or game.model.baths[sock.booked_on].day < order.due)
      )
    )
    expect SockSize.all.all(size => in_time.at(size) >= 2 * order.pairs.at(size))
    expect game.has_enough_by(order.due, :usual)
  }
}

test "any factory can be saved and read back" (steps: List<Step>) {
  played = play(steps).factory
  expect Factory.from_saved(json.encode(played)) == played
}
