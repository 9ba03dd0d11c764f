import ./fixtures { advance, first_part, medium, monday, order_of, two_lots }

const in_wine = order_of(medium(50), shade: :wine)

test "an order's baths take its new colour, and nothing does if another edit is refused" {
  var factory = two_lots()
  factory.start_lot(0, medium(12), :new_bath(monday + 4), monday)
  factory.start_lot(factory.add_order(order_of(medium(5))), medium(12), :new_bath(monday), monday)
  advance(edit factory, 101, [3, 0])
  before = copy factory
  expect factory.change_order(0, Order { ..in_wine, style: "Trail" }) fails :already_knitted
  expect factory.change_order(0, Order { ..in_wine, customer: " " }) fails :unnamed
  expect factory == before

  factory.change_order(0, in_wine)
  expect factory.baths.map(bath => (bath.shade, bath.day))
    == [(:wine, monday + 3), (:wine, monday + 4), (:navy, monday)]
  expect factory.orders == [in_wine, before.orders[1]] and factory.lots == before.lots
}

test "an order with dyed socks keeps its colour, even if they were all rejected" {
  var factory = two_lots()
  factory.rebook(first_part(102), :new_bath(monday + 7), monday)
  advance(edit factory, 102, [0, 0, each(0, 12)])
  expect factory.change_order(0, in_wine) fails :colour_is_dyed(1)
  factory.change_order(0, order_of(medium(60)))

  // If that count never happened, they're only waiting in the dyehouse.
  factory.take_back(102)
  factory.change_order(0, in_wine)
}

// Lot 103 is another order's, and is on bath 0 too.
fn shared_by_two_orders() -> Factory {
  var factory = two_lots()
  other = factory.add_order(Order { ..order_of(medium(5)), customer: "Rui" })
  factory.start_lot(other, medium(12), :join(0), monday)
  factory
}

test "socks that were in the dyehouse when another order's came out fix their order's colour" {
  var factory = shared_by_two_orders()
  advance(edit factory, 102, [0, 0])
  advance(edit factory, 103, [0, 0, 0])
  expect factory.change_order(0, in_wine) fails :colour_is_dyed(0)
}

test "an order has to leave a shared bath before it changes colour, whatever the other lot's state" {
  var factory = shared_by_two_orders()
  rejects: List<List<sizes.Quantity>> = [[], [12], [0, 0], [0, 0, 0]]
  advance(edit factory, 103, rejects[each(0..4)])
  factory.set_closed(1, each(false, true))
  expect factory.change_order(0, in_wine) fails :shared_bath(0, 103, "Rui")

  factory.rebook(first_part(101), :new_bath(monday + 7), monday)
  expect factory.change_order(0, in_wine) fails :shared_bath(0, 103, "Rui")
  factory.rebook(first_part(102), :join(1), monday)
  factory.change_order(0, in_wine)
  expect factory.baths.map(bath => bath.shade) == [:navy, :wine]
}

test "a part with no socks doesn't hold its order on a shared bath, and comes back on its own" {
  var factory = shared_by_two_orders()
  factory.count(first_part(101), Tally { good: medium(0), rejected: medium(6) }, monday)
  factory.rebook(PartId { lot: 101, part: 1 }, :new_bath(monday + 7), monday)
  factory.rebook(first_part(102), :join(1), monday)
  if each(false, true) { advance(edit factory, 103, [0, 0, 0]) }
  factory.change_order(0, in_wine)
  expect factory.baths.map(bath => (bath.shade, bath.day))
    == [(:navy, monday + 3), (:wine, monday + 7), (:wine, monday + 3)]
  expect not factory.open_baths().has(2)

  factory.correct(101, medium(1))
  expect factory.cards_on(2).map(card => card.part.socks) == [medium(5)]
  expect Factory.from_saved(json.encode(factory)) == factory
}

test "a bath that only has an order's own rejects takes its new colour" {
  var factory = two_lots()
  advance(edit factory, 101, [100])
  factory.rebook(first_part(102), :new_bath(monday + 7), monday)
  factory.change_order(0, in_wine)
  expect factory.baths.map(bath => bath.shade) == [:wine, :wine]
  factory.take_back(101)
  expect factory.cards_on(0).map(card => card.part.socks) == [medium(100)]
}
