import ./factory { Booking }
import ./fixtures { advance, friday, medium, monday, order_of, thursday, tuesday, wednesday }

// Lot 101 is waiting in the dyehouse for bath 0.
fn with_bath_on(day: Day) -> Factory {
  var factory = Factory()
  factory.add_order(order_of(medium(60)))
  factory.start_lot(0, medium(100), :new_bath(day), monday)
  advance(edit factory, 101, [0, 0])
  factory
}

// It starts on Monday, so it's ready for a bath on Wednesday, and is then finished on Friday.
fn extra_lot(factory: Factory) -> CatchUp {
  CatchUp(factory, 0, medium(24), Lineup(factory, monday))
}

test "a lot that's ready by the day of the shared bath goes into it" {
  expect extra_lot(with_bath_on(wednesday)).race == :in_time(0, 0)

  plan = extra_lot(with_bath_on(friday))
  expect plan.race == :in_time(0, 2)
  expect plan.ways.map(way => way.dyeing) == [:share(0), :alone]
  expect plan.best
    == Way { dyeing: :share(0), dyed_on: friday, finished_on: tuesday + 7, made_late: [] }
}

test "a bath is held for a late lot if that makes nobody late" {
  var factory = with_bath_on(tuesday)
  plan = extra_lot(factory)
  expect plan.race == :too_late(0, 1)
  expect plan.best
    == Way { dyeing: :hold(0), dyed_on: wednesday, finished_on: friday, made_late: [] }

  plan.best.start(edit factory, 0, medium(24), monday)
  expect factory.baths.map(bath => bath.day) == [wednesday]
  expect factory.lots[1].parts[0].bath == 0
}

test "a bath isn't held at the cost of another order that shares it" {
  var factory = with_bath_on(tuesday)
  factory.add_order(order_of(medium(5), due: thursday))
  factory.start_lot(1, medium(12), :join(0), monday)
  advance(edit factory, 102, [0, 0])

  plan = extra_lot(factory)
  expect plan.ways.map(way => (way.dyeing, way.made_late)) == [(:hold(0), [1]), (:alone, [])]
  expect plan.best.dyeing == :alone
}

test "after the shared bath has run, another of its colour is used if it's soon enough" {
  for (day, best) in [(wednesday, Dyeing.join(2)), (friday, :join(2)), (friday + 7, :alone)] {
    var factory = with_bath_on(monday)
    advance(edit factory, 101, [0])
    factory.start_lot(
      factory.add_order(order_of(medium(5), shade: :wine)),
      medium(12),
      :new_bath(day),
      monday,
    )
    factory.start_lot(factory.add_order(order_of(medium(5))), medium(12), :new_bath(day), monday)

    plan = extra_lot(factory)
    expect plan.race == :already_run(0)
    expect plan.ways.map(way => way.dyeing) == [:join(2), :alone]
    expect plan.best.dyeing == best
  }
}

test "the race is for the order's earliest bath that can be caught, or else one that can be held" {
  var factory = with_bath_on(friday)
  for day in [thursday, tuesday] { factory.start_lot(0, medium(12), :new_bath(day), monday) }
  expect extra_lot(factory).race == :in_time(1, 1)

  // The two later baths are run ahead of their days.
  advance(edit factory, 101, [0])
  advance(edit factory, 102, [0, 0, 0])
  expect extra_lot(factory).race == :too_late(2, 1)
}

test "holding a bath is blamed once for each order that it delays, and for no other" {
  var factory = with_bath_on(tuesday)
  for _ in 1..=3 { factory.add_order(order_of(medium(5), due: thursday)) }

  // Order 1 has two lots waiting for the bath, and order 2 has one waiting for another.
  for (order, booking) in [(1, Booking.join(0)), (1, :join(0)), (2, :new_bath(tuesday))] {
    lot = factory.start_lot(order, medium(12), booking, monday)
    advance(edit factory, lot, [0, 0])
  }

  // Order 3 is late anyway, since its lot won't be ready until Wednesday.
  factory.start_lot(3, medium(12), :join(0), monday)
  (lineup, booked) = (Lineup(factory, monday), factory.open_cards_on(0))
  expect made_late(factory, lineup, booked, wednesday) == [1]
  expect made_late(factory, lineup, booked, thursday) == [1, 3]
}

// Lot 101 has the one line, and is due on the day that its bath on Wednesday would finish it.
fn with_one_busy_line() -> Factory {
  var factory = Factory()
  factory.pace.lines = 1
  factory.add_order(order_of(medium(600), due: friday))
  factory.start_lot(0, medium(100), :new_bath(wednesday), monday)
  factory
}

fn hold_if_first(factory: Factory) -> Way {
  CatchUp(factory, 0, medium(601), Lineup(factory, monday), turn: :first).ways[0]
}

test "holding a bath for a lot that goes first isn't blamed for a card that would miss it anyway" {
  var factory = with_one_busy_line()
  hold = hold_if_first(factory)
  expect (hold.dyeing, hold.dyed_on, hold.made_late) == (:hold(0), thursday, [])

  // With two lines, it's only put back a day. So it's in the held bath, and nothing else warns.
  factory.pace.lines = 2
  factory.knit_first(factory.start_lot(0, medium(12), :new_bath(wednesday), monday))
  expect hold_if_first(factory).made_late == [0]
}

test "a lot has to go first just if that's what would get it into its order's bath" {
  var factory = with_one_busy_line()
  for (day, must) in [(tuesday, false), (wednesday, true), (thursday, false)] {
    factory.move_bath(0, day, monday)
    expect must_go_first(factory, 0, medium(24), Lineup(factory, monday)) == must
  }
}
