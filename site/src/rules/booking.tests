import ./fixtures { advance, first_part, medium, monday, order_of, two_lots }

test "socks can't go into a bath that has already run" {
  var factory = two_lots()
  advance(edit factory, 102, [0])
  advance(edit factory, 101, [0, 0])
  expect not factory.has_run(0)

  advance(edit factory, 101, [0])
  expect factory.has_missed_bath(factory.lots[1].parts[0])
  expect advance(edit factory, 102, [0]) fails :bath_has_run
  expect factory.start_lot(0, medium(12), :join(0), monday) fails :bath_has_run
  expect factory.move_bath(0, monday + 9, monday) fails :bath_has_run

  factory.rebook(first_part(102), :new_bath(monday + 7), monday)
  advance(edit factory, 102, [0])
  expect factory.lots[1].parts[0].bath == 1
}

test "socks that were in the dyehouse when their bath ran were dyed in it" {
  var factory = two_lots()
  advance(edit factory, 102, [0, 0])
  advance(edit factory, 101, [0, 0, 0])
  expect factory.rebook(first_part(102), :new_bath(monday + 7), monday) fails :already_dyed
  advance(edit factory, 102, [0])
}

test "only orders of one colour share a bath" {
  var factory = two_lots()
  navy = factory.add_order(order_of(medium(5), style: "Trail"))
  wine = factory.add_order(order_of(medium(5), shade: :wine))
  expect factory.start_lot(navy, medium(12), :join(0), monday) == 103
  expect factory.start_lot(wine, medium(12), :join(0), monday) fails :wrong_shade
}

test "a bath can only be put on a working day that hasn't gone" {
  var factory = two_lots()
  expect factory.move_bath(0, monday + 5, monday) fails :weekend
  expect factory.rebook(first_part(102), :new_bath(monday - 3), monday) fails :day_has_gone
  factory.move_bath(0, monday, monday)
  expect factory.baths == [Bath { shade: :navy, day: monday }]
}

test "a bath can be joined on its day, and after that only once its day has been changed" {
  var factory = two_lots()
  factory.start_lot(0, medium(12), :join(0), monday + 3)
  factory.rebook(first_part(103), :new_bath(monday + 7), monday + 3)
  expect factory.start_lot(0, medium(12), :join(0), monday + 4) fails :bath_day_gone
  expect factory.rebook(first_part(103), :join(0), monday + 4) fails :bath_day_gone

  // The socks that are booked on it can still go in.
  factory.count(first_part(102), Tally { good: medium(12), rejected: medium(0) }, monday + 4)
  factory.count(first_part(102), Tally { good: medium(12), rejected: medium(0) }, monday + 4)

  factory.move_bath(0, monday + 4, monday + 4)
  factory.rebook(first_part(103), :join(0), monday + 4)
}
