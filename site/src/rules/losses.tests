import ./fixtures { advance, first_part, medium, monday, order_of }
import ./lots { Tally }

// Lot 101 is a Rib and lot 102 a Trail.
fn two_styles() -> Factory {
  var factory = Factory()
  factory.add_order(order_of(medium(50), style: "Rib"))
  factory.add_order(order_of(medium(50), style: "Trail"))
  factory.start_lot(0, medium(100), :new_bath(monday), monday)
  factory.start_lot(1, medium(300), :new_bath(monday), monday)
  factory
}

test "a rate comes from the style, or else the factory, or else is assumed" {
  var factory = two_styles()
  advance(edit factory, 101, [10])
  advance(edit factory, 102, [6])

  expect rate(factory, :knitting, "Rib") == Rate { loss: 100_000, source: :style }
  expect rate(factory, :knitting, "Trail") == Rate { loss: 20_000, source: :style }

  // That's 16 of 400 socks, and not the average of 10% and 2%.
  expect rate(factory, :knitting, "Lace") == Rate { loss: 40_000, source: :factory }
  expect rate(factory, :toe_closing, "Rib") == Rate { loss: 20_000, source: :assumed }
}

test "socks that stay behind aren't in the sample, and 99 are too few" {
  var factory = two_styles()
  factory.count(first_part(102), Tally { good: medium(90), rejected: medium(9) }, monday)
  expect sample(factory, :knitting, none) == Sample { counted: 99, rejected: 9 }
  expect rate(factory, :knitting, "Trail").source == :assumed
}

test "socks face the losses of the stage that they're at and of those after it" {
  tenths = Survival([500_000, 100_000, 200_000, 0, 100_000])
  expect Stage.all.map(stage => tenths.survivors(1000, stage)) == [324, 648, 720, 900, 900, 1000]
  expect tenths.survivors(11, :pairing) == 9
}

test "a bad week loses half as much again, but never more than everything" {
  var factory = two_styles()
  advance(edit factory, 101, [0, 0, 0, 0, 10])
  advance(edit factory, 102, [0, 0, 0, 0, 270])
  expect survival(factory, "Rib", :usual).from(:knitting) == 900_000
  expect survival(factory, "Rib", :bad).from(:knitting) == 850_000
  expect survival(factory, "Trail", :bad).from(:knitting) == 0
}
