import ./fixtures { advance, first_part, medium, monday, two_lots }

test "dyed socks can't be taken back to before their bath" {
  var factory = two_lots()
  advance(edit factory, 102, [0, 0])
  advance(edit factory, 101, [0, 0, 0])
  expect factory.take_back(102) fails :dyed_since
  expect factory.is_dyed(factory.lots[1].parts[0])

  // If the bath never ran, its count goes first.
  factory.take_back(101)
  factory.take_back(102)
  expect not factory.has_missed_bath(factory.lots[1].parts[0])
}

test "a count that sent no socks to the dyehouse can be taken back after the bath has run" {
  var factory = two_lots()
  advance(edit factory, 102, [0, 12])
  advance(edit factory, 101, [0, 0, 0])
  factory.take_back(102)
  expect factory.has_missed_bath(factory.lots[1].parts[0])
}

test "taking back a count doesn't let socks into a bath that they missed" {
  var factory = two_lots()
  if each(false, true) { advance(edit factory, 102, [0]) }
  advance(edit factory, 101, [0, 0, 0])
  factory.set_closed(0, each(false, true))
  expect factory.take_back(101) fails :missed_by(102)
  expect factory.has_missed_bath(factory.lots[1].parts[0])

  factory.rebook(first_part(102), :new_bath(monday + 7), monday)
  factory.take_back(101)
  expect not factory.has_run(0)
}

test "a count out of a bath can be taken back if another shows that the bath ran" {
  var factory = two_lots()
  advance(edit factory, 101, [0, 0])
  for part in [0, 1] {
    factory.count(
      PartId { lot: 101, part },
      Tally { good: medium(50), rejected: medium(0) },
      monday,
    )
  }

  factory.take_back(101)
  expect factory.is_dyed(factory.lots[0].parts[1])
  expect factory.take_back(101) fails :missed_by(102)
}

// This splits lot 101, and books the 30 socks that it leaves behind on bath 1.
fn split_over_two_baths(tally: Tally) -> Factory {
  var factory = two_lots()
  factory.count(first_part(101), tally, monday)
  factory.rebook(PartId { lot: 101, part: 1 }, :new_bath(monday + 7), monday)
  factory
}

test "taking back a count of rejects doesn't return a rebooked lot to a bath that has run" {
  var factory = split_over_two_baths(Tally { good: medium(0), rejected: medium(70) })
  advance(edit factory, 102, [0, 0, 0])
  factory.take_back(101)
  expect factory.lots[0].parts.map(part => (part.socks, part.bath)) == [(medium(100), 1)]
}

test "cards that are booked on two baths aren't joined until the planner has chosen one" {
  var factory = split_over_two_baths(Tally { good: medium(70), rejected: medium(0) })
  expect factory.take_back(101) fails :booked_apart

  factory.rebook(first_part(101), :join(1), monday)
  factory.take_back(101)
  expect factory.lots[0].parts.map(part => (part.socks, part.bath)) == [(medium(100), 1)]
}

test "a correction leaves the count's day, the cards' timing and the socks left behind" {
  var factory = split_over_two_baths(Tally { good: medium(60), rejected: medium(10) })
  before = copy factory.lots[0]
  expect factory.correct(101, medium(71)) fails :too_many_rejects(:medium)
  expect factory.correct(101, BySize(1, 0, 0)) fails :too_many_rejects(:small)
  expect factory.correct(102, medium(0)) fails :not_found

  factory.correct(101, medium(4))
  expect factory.lots[0].parts == [Part { ..before.parts[0], socks: medium(66) }, before.parts[1]]
  expect factory.lots[0].counts
    == [Count { ..before.counts[0], tally: Tally { good: medium(66), rejected: medium(4) } }]
}

test "a bath stays run when all of the socks that came out of it are corrected to rejects" {
  var factory = two_lots()
  advance(edit factory, 101, [0, 0, 0])
  factory.correct(101, medium(100))
  expect factory.has_run(0) and factory.has_missed_bath(factory.lots[1].parts[0])
}

test "a toe-closing count with no good socks can gain some until its card's bath has run" {
  var factory = two_lots()
  advance(edit factory, 102, [0, 0])
  factory.rebook(first_part(102), :new_bath(monday + 7), monday)
  factory.correct(102, medium(12))

  // The count was made on bath 0, but the card has left it.
  advance(edit factory, 101, [0, 0, 0])
  factory.correct(102, medium(5))
  expect factory.lots[1].parts[0].socks == medium(7)
    and not factory.is_dyed(factory.lots[1].parts[0])

  factory.correct(102, medium(12))
  advance(edit factory, factory.start_lot(0, medium(12), :join(1), monday), [0, 0, 0])
  expect factory.correct(102, medium(11)) fails :ran_without_them
}
