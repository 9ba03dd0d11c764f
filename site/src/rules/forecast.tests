import ./factory { Booking }
import ./fixtures { advance, first_part, medium, monday, order_of }
import ./ledger
import ./stages { Stage }

// Order 0 is only there to make a history, in which knitting loses 10%, pairing loses 20% and the
// other stages lose nothing. Order 1 is for these pairs.
fn factory_with_order(pairs: BySize) -> Factory {
  var factory = Factory()
  factory.add_order(order_of(medium(1)))
  factory.start_lot(0, medium(1000), :new_bath(monday), monday)
  advance(edit factory, 101, [100, 0, 0, 0, 180])
  factory.add_order(order_of(pairs))
  factory
}

fn usual(factory: Factory) -> Forecast { Forecast(factory, 1, :usual) }

test "a shortfall is knitted with an allowance for the extra lot's own losses" {
  var factory = factory_with_order(medium(100))
  factory.start_lot(1, medium(200), :new_bath(monday + 4), monday)

  // Of 200 socks, 144 survive. The 56 that are missing take 78 socks, which round up to 84.
  expect usual(factory).expected(:medium).pairs() == 72
  expect usual(factory).missing_pairs(:medium) == 28
  expect usual(factory).proposal() == medium(84)
}

test "extra lots that are underway count before more are proposed" {
  var factory = factory_with_order(medium(100))
  factory.start_lot(1, medium(200), :new_bath(monday + 4), monday)
  factory.start_lot(1, medium(50), :join(1), monday)
  expect usual(factory).missing_pairs(:medium) == 10
  expect usual(factory).proposal() == medium(36)

  factory.start_lot(1, medium(36), :new_bath(monday + 9), monday)
  expect usual(factory).proposal() == BySize {}
}

test "spare pairs of one size don't hide a shortfall in another" {
  var factory = factory_with_order(BySize(10, 10, 0))
  factory.start_lot(1, BySize(0, 500, 500), :new_bath(monday + 4), monday)
  expect usual(factory).proposal() == BySize(36, 0, 0)
}

test "a lot that misses its bath no longer pairs with the socks that were in it" {
  var factory = factory_with_order(medium(7))
  factory.start_lot(1, medium(10), :new_bath(monday + 4), monday)
  factory.start_lot(1, medium(10), :join(1), monday)

  // Seven socks are expected from each lot.
  expect usual(factory).missing_pairs(:medium) == 0
  advance(edit factory, 102, [1, 0, 0])
  expect usual(factory).missing_pairs(:medium) == 1
  factory.rebook(first_part(103), :new_bath(monday + 9), monday)
  expect usual(factory).expected(:medium).odd() == 2
}

test "only socks that have passed pairing are finished, and they face no more losses" {
  var factory = factory_with_order(medium(5))
  factory.start_lot(1, medium(10), :new_bath(monday + 4), monday)
  advance(edit factory, 102, [1, 0, 0, 0])
  expect ledger.finished(factory.lots_for(1), "Rib", :medium).pairs() == 0

  advance(edit factory, 102, [0])
  finished = ledger.finished(factory.lots_for(1), "Rib", :medium)
  expect (finished.pairs(), finished.odd()) == (4, 1)
  expect usual(factory).expected(:medium) == finished
}

test "no lot is proposed if no lot could be large enough" {
  expect socks_for(1, Survival([0, 0, whole, 0, 0])) is none
  expect socks_for(500_000, Survival([0, 0, 0, 0, 0])) is none
}

type Handful = Int where 1 <= it <= 40

// An order has these lots on one bath, each of which has passed this many stages with no rejects.
fn expected_of(lots: [Int], stages_passed: Int, outlook: Outlook) -> Piles {
  var factory = Factory()
  factory.add_order(order_of(medium(1)))
  for at, socks in lots {
    booking: Booking = if at == 0 { :new_bath(monday) } else { :join(0) }
    factory.start_lot(0, medium(socks), booking, monday)
  }

  for _ in 0..stages_passed {
    for at in 0..lots.size { advance(edit factory, 101 + at, [0]) }
  }

  Forecast(factory, 0, outlook).expected(:medium)
}

test "socks at one stage and in one bath have one forecast, however they're divided" (
  first: Handful,
  others: List<Handful>,
  stage: Stage,
  outlook: Outlook,
) {
  lots: List<Int> = [first] + others.map(socks => Int(socks))
  expect expected_of(lots, Int(stage), outlook) == expected_of([lots.sum()], Int(stage), outlook)
}
