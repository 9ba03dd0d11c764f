import ./fixtures { advance, first_part, medium, monday, order_of }
import ./lots { Tally }
import ./sample

fn status_on(factory: Factory, today: Day) -> Status {
  Standing(factory, 0, :usual, Lineup(factory, today)).status
}

test "an order's status follows its lot through the factory" {
  var factory = Factory()
  factory.add_order(order_of(medium(10), due: monday + 7))
  expect status_on(factory, monday) == :not_started

  factory.start_lot(0, medium(24), :new_bath(monday + 3), monday)
  expect status_on(factory, monday + 1) == :covered
  expect status_on(factory, monday + 2) == :bath_trouble

  factory.move_bath(0, monday + 4, monday)
  expect status_on(factory, monday) == :late

  advance(edit factory, 101, [4])
  expect status_on(factory, monday) == :short

  advance(edit factory, 101, [0, 0, 0, 0])
  expect status_on(factory, monday + 99) == :complete
}

test "the sample tells the same story on every day of the week" {
  today = monday + each(0..7)
  factory = sample.build(today)
  standings = [2, 3, 4, 5, 6].map(id => Standing(factory, id, :usual, Lineup(factory, today)))
  expect standings.map(it => it.status) == [:short, :short, :covered, :covered, :covered]
  expect standings.filter_map(it => it.catch_up?.race) == [:in_time(2, 1), :too_late(3, 1)]
  expect standings.map(it => it.extra_socks_underway) == [0, 0, 84, 0, 0]
}

test "socks in a bath that was run early don't wait for its day" {
  var factory = Factory()
  factory.add_order(order_of(medium(10)))
  factory.start_lot(0, medium(12), :new_bath(monday + 9), monday)
  factory.start_lot(0, medium(12), :join(0), monday)
  advance(edit factory, 101, [0, 0])
  advance(edit factory, 102, [0, 0, 0])
  expect Standing(factory, 0, :usual, Lineup(factory, monday)).finish_day == monday + 2
}

test "an order isn't covered by socks that have missed their bath" {
  var factory = Factory()
  factory.add_order(order_of(medium(20)))
  factory.start_lot(0, medium(24), :new_bath(monday + 3), monday)
  factory.start_lot(0, medium(24), :join(0), monday)
  advance(edit factory, 101, [0, 0])
  expect status_on(factory, monday) == :covered
  advance(edit factory, 101, [0])
  expect status_on(factory, monday) == :bath_trouble
}

// At 600 a day, the last of 3,000 socks are knitted on Friday, and are ready to dye on Tuesday.
test "counting out the first socks of a lot doesn't get the last ones to their bath sooner" {
  var factory = Factory()
  factory.add_order(order_of(medium(1300)))
  factory.start_lot(0, medium(3000), :new_bath(monday + 4), monday)
  factory.count(first_part(101), Tally { good: medium(1800), rejected: medium(0) }, monday + 2)
  expect timing(factory, Lineup(factory, monday + 2), factory.queued()[0]) == :behind(2)
  expect status_on(factory, monday + 2) == :bath_trouble
}

// Of 112 socks, five losses of 2% leave 101, and five of 3% leave 96.
test "the board has the open orders by their due days, under the outlook that was chosen" {
  var factory = Factory()
  for due in [monday + 18, monday + 11, monday + 14] {
    order = factory.add_order(order_of(medium(50), due: due))
    factory.start_lot(order, medium(112), :new_bath(monday + 3), monday)
  }

  factory.set_closed(2, true)
  for (outlook, status) in [(Outlook.usual, Status.covered), (:bad, :short)] {
    expect of_open_orders(factory, outlook, monday).map(it => (it.id, it.status))
      == [(1, status), (0, status)]
  }
}
