import ./fixtures { advance, medium, monday, order_of, two_lots }

test "once knitting has begun, an order's numbers can change but its style can't" {
  var factory = two_lots()
  factory.change_order(0, order_of(medium(60)))
  expect factory.change_order(0, order_of(medium(60), style: "Trail")) fails :already_knitted
  expect factory.change_order(0, order_of(medium(0))) fails :no_socks
  expect factory.orders == [order_of(medium(60))]
}

test "only a lot that has never been counted can be removed, and its number isn't used again" {
  var factory = two_lots()
  advance(edit factory, 101, [0])
  expect factory.remove_lot(101) fails :already_counted
  factory.remove_lot(102)
  expect factory.start_lot(0, medium(12), :join(0), monday) == 103
}
