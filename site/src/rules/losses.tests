import ./factory { PartId }
import ./fixtures { advance, medium, monday, order_of }
import ./lots { Tally }
import ./sizes { Quantity }

// Lot 101 is a Rib and lot 102 a Trail.
fn two_styles() -> Factory {
  var factory = Factory()
  factory.add_order(order_of(medium(50), style: "Rib"))
  factory.add_order(order_of(medium(50), style: "Trail"))
  factory.start_lot(0, medium(100), :new_bath(monday), monday)
  factory.start_lot(1, medium(300), :new_bath(monday), monday)
  factory
}

test "a rate comes from the style, or else the factory, or else is assumed" {
  var factory = two_styles()
  advance(edit factory, 101, [10])
  advance(edit factory, 102, [6])

  expect rate(factory, :knitting, "Rib") == Rate { loss: 100_000, source: :style }
  expect rate(factory, :knitting, "Trail") == Rate { loss: 20_000, source: :style }

  // That's 16 of 400 socks, and not the average of 10% and 2%.
  expect rate(factory, :knitting, "Lace") == Rate { loss: 40_000, source: :factory }
  expect rate(factory, :toe_closing, "Rib") == Rate { loss: 20_000, source: :assumed }
}

fn count_part(edit factory: Factory, lot: Int, part: Size, good: Quantity, rejected: Quantity) {
  tally = Tally { good: medium(good), rejected: medium(rejected) }
  factory.count(PartId { lot, part }, tally, monday)
}

test "99 socks are too few, and a count that leaves socks behind doesn't make up the 100" {
  var factory = two_styles()
  advance(edit factory, factory.start_lot(1, medium(99), :join(1), monday), [9])
  count_part(edit factory, 102, 0, 190, 9)
  expect sample(factory, :knitting, none) == Sample { counted: 99, rejected: 9 }
  expect rate(factory, :knitting, "Trail").source == :assumed
}

test "a count waits for just the socks that it left behind, in however many counts" {
  var factory = two_styles()
  count_part(edit factory, 102, 0, 100, 10)
  count_part(edit factory, 102, 0, 40, 5)  // This is at toe closing, and leaves part 2 there.
  count_part(edit factory, 102, 1, 150, 0)
  expect sample(factory, :knitting, none) == Sample { counted: 0, rejected: 0 }

  count_part(edit factory, 102, 3, 39, 1)
  expect sample(factory, :knitting, none) == Sample { counted: 300, rejected: 11 }

  // Parts 2 and 3 are still at toe closing, but this count didn't leave them there.
  count_part(edit factory, 102, 1, 148, 2)
  expect sample(factory, :toe_closing, none) == Sample { counted: 150, rejected: 2 }

  for _ in 1..=2 { factory.take_back(102) }
  expect sample(factory, :knitting, none) == Sample { counted: 0, rejected: 0 }
}

test "socks face the losses of the stage that they're at and of those after it" {
  tenths = Survival([500_000, 100_000, 200_000, 0, 100_000])
  expect Stage.all.map(stage => tenths.survivors(1000, stage)) == [324, 648, 720, 900, 900, 1000]
  expect tenths.survivors(11, :pairing) == 9
}

test "a bad week loses half as much again, but never more than everything" {
  var factory = two_styles()
  advance(edit factory, 101, [0, 0, 0, 0, 10])
  advance(edit factory, 102, [0, 0, 0, 0, 270])
  expect survival(factory, "Rib", :usual).from(:knitting) == 900_000
  expect survival(factory, "Rib", :bad).from(:knitting) == 850_000
  expect survival(factory, "Trail", :bad).from(:knitting) == 0
}
