// Predicts the pairs that an order will end up with, and the extra socks that it needs.
import ./by_hand
import ./factory { Factory, Order }
import ./losses { Outlook, Survival, whole }
import ./lots { Lot, Part }
import ./pairing { Bundle, Kind, Piles, socks_of }
import ./sizes { BySize, Quantity, SockSize, dozen }

// All that an order's forecast is worked out from.
pub data Forecast { order: Order, lots: List<Lot>, survival: Survival, baths_run: List<Size> }

pub fn Forecast.new(factory: Factory, order: Size, outlook: Outlook) -> Forecast {
  // Every lot of the order counts, whether it's the first or an extra one, and no other lot does.
  claim every lot in factory.lots { result.lots.has(lot) == (lot.order == order) }
  claim result.is_for(factory, order)
  claim result.survival == losses.survival(factory, factory.orders[order].style, outlook)

  Forecast {
    order: factory.orders[order],
    lots: factory.lots_for(order),
    survival: losses.survival(factory, factory.orders[order].style, outlook),
    baths_run: factory.baths_for(order).filter(bath => factory.has_run(bath)),
  }
}

pub spec fn Forecast.is_for(self, factory: Factory, order: Size) -> Bool {
  factory.orders.get(order) == @order
    and @lots == factory.lots.filter(lot => lot.order == order)
    and every bath: Size {
      @baths_run.has(bath)
        == (factory.has_run(bath) and any part in by_hand.parts_of(factory, order) {
          part.bath == bath and part.uses_its_bath()
        })
    }
}

// Socks that missed their bath won't match those that were in it. They're expected to share
// another.
fn Forecast.kind_of(self, part: Part, size: SockSize) -> Kind {
  has_missed_bath = part.stage.is_before_dyeing() and @baths_run.has(part.bath)
  Kind { style: @order.style, size, bath: if has_missed_bath { none } else { part.bath } }
}

// The finished socks, and the ones that are expected to survive the stages that they have left.
pub fn Forecast.expected(self, size: SockSize) -> Piles {
  // The forecast never counts on a sock that was rejected, or that was never knitted.
  claim 2 * result.pairs() + result.odd()
    <= @lots.flat_map(lot => lot.parts).sum(part => part.socks.at(size))

  Piles(@expected_bundles(size))
}

fn Forecast.expected_bundles(self, size: SockSize) -> List<Bundle> {
  in_whole_socks(@lots.flat_map(lot => lot.parts).map(part => @chance_of(part, size)))
}

// What's expected to survive of some socks of one kind, in millionths of a sock.
data Chance { kind: Kind, millionths: Size }

fn Forecast.chance_of(self, part: Part, size: SockSize) -> Chance {
  Chance {
    kind: @kind_of(part, size),
    millionths: part.socks.at(size) * @survival.from(part.stage),
  }
}

spec fn millionths_of(chances: [Chance], kind: Kind) -> Int {
  chances.sum(chance => if chance.kind == kind { chance.millionths } else { 0 })
}

spec fn millionths_in_bath(chances: [Chance], bath: Int?) -> Int {
  chances.sum(chance => if chance.kind.bath == bath { chance.millionths } else { 0 })
}

// Each passes its fraction of a sock on to the next of its kind, so a kind is only rounded once.
fn in_whole_socks(chances: [Chance]) -> List<Bundle> {
  claim result.size == chances.size and every at, bundle in result {
    bundle.kind == chances[at].kind
      and bundle.socks
        == (millionths_of(chances[..at], bundle.kind) % whole + chances[at].millionths) / whole
  }

  claim every kind: Kind {
    socks_of(result, kind) == millionths_of(chances, kind) / whole
  }

  claim result.sum(bundle => bundle.socks) * whole <= chances.sum(chance => chance.millionths)

  var bundles = List<Bundle>(), left_over = Map<Kind, Int>()
  for at, Chance { kind, millionths } in chances {
    invariant every it: Kind {
      (left_over.get(it) else 0) == millionths_of(chances[..at], it) % whole
    }

    invariant every it: Kind {
      socks_of(bundles, it) == millionths_of(chances[..at], it) / whole
    }

    invariant every _, rest in left_over { rest >= 0 }
    invariant bundles.sum(it => it.socks) * whole + left_over.values().sum()
      == chances[..at].sum(it => it.millionths)

    total = (left_over.get(kind) else 0) + millionths
    bundles.push(Bundle { kind, socks: total / whole })
    left_over[kind] = total % whole
  }

  bundles
}

// The forecast pairs each card's socks within that card's own size and bath.
pub proof fn expected_pairs_are_those_by_hand(
  forecast: Forecast,
  factory: Factory,
  order: Size,
  size: SockSize,
) {
  require forecast.is_for(factory, order)
  claim forecast.expected(size).pairs()
    == by_hand.expected_pairs(factory, order, forecast.survival, size)

  bundles = forecast.expected_bundles(size)
  by_hand.baths_exist(factory, order)
  prove every part in by_hand.parts_of(factory, order) {
    part.socks.at(size) == 0 or forecast.baths_run.has(part.bath) == factory.has_run(part.bath)
  }

  chances = by_hand.parts_of(factory, order).map(part => forecast.chance_of(part, size))
  prove every bath: Int? {
    pairing.socks_in_bath(bundles, bath) == millionths_in_bath(chances, bath) / whole
  } by {
    baths_are_rounded_once(chances, forecast.order.style, size, bath)
  }

  prove every bath: Int? {
    millionths_in_bath(chances, bath)
      == by_hand.expected_millionths(factory, order, forecast.survival, size, bath)
  }

  pairing.pairs_go_bath_by_bath(bundles, forecast.order.style, size, factory.baths.size)
}

proof fn baths_are_rounded_once(chances: [Chance], style: Str, size: SockSize, bath: Int?) {
  require every chance in chances { chance.kind.style == style and chance.kind.size == size }
  claim pairing.socks_in_bath(in_whole_socks(chances), bath)
    == millionths_in_bath(chances, bath) / whole

  bundles = in_whole_socks(chances)
  if chances.first_where(it => it.kind.bath == bath) is some(found) {
    prove millionths_in_bath(chances, bath) == millionths_of(chances, found.kind)
    prove pairing.socks_in_bath(bundles, bath) == socks_of(bundles, found.kind)
  }
}

// Spare pairs of one size don't make up for missing pairs of another.
pub fn Forecast.missing_pairs(self, size: SockSize) -> Size {
  max(0, @order.pairs.at(size) - @expected(size).pairs())
}

// Whether some of the order's cards are expected to make its pairs in every size, by themselves.
pub fn Forecast.is_met_by(self, parts: [Part]) -> Bool {
  SockSize.all.all(size => {
    bundles = in_whole_socks(parts.map(part => @chance_of(part, size)))
    Piles(bundles).pairs() >= @order.pairs.at(size)
  })
}

// The lot to knit, which is empty if nothing is missing. It's none if losses are so heavy that no
// lot would be large enough.
pub fn Forecast.proposal(self) -> BySize? {
  // Socks are proposed in just the sizes that look short.
  claim if result is some(socks) {
    every size: SockSize {
      (socks.at(size) > 0) == (@expected(size).pairs() < @order.pairs.at(size))
    }
  }

  // Each size gets the fewest dozens that would make its missing pairs, if any lot could.
  claim if result is some(socks) {
    every size: SockSize {
      is_just_enough(socks.at(size), @pairs_short(size), @survival)
    }
  } else {
    any size: SockSize { is_out_of_reach(@pairs_short(size), @survival) }
  }

  BySize(try @socks_to_knit(:small), try @socks_to_knit(:medium), try @socks_to_knit(:large))
}

fn Forecast.socks_to_knit(self, size: SockSize) -> Quantity? {
  socks_for(@missing_pairs(size), @survival)
}

// The fewest dozens of socks from which this many pairs are expected to survive.
fn socks_for(pairs: Size, survival: Survival) -> Quantity? {
  claim (result == 0) == (pairs == 0)
  claim if result is some(socks) {
    is_just_enough(socks, pairs, survival)
  } else {
    is_out_of_reach(pairs, survival)
  }

  if pairs == 0 { return 0 }
  share = survival.from(:knitting)
  if share == 0 { return none }
  Quantity.of((2 * pairs * whole).ceil_div(share).ceil_div(dozen) * dozen)
}

spec fn Forecast.pairs_short(self, size: SockSize) -> Int {
  @order.pairs.at(size) - @expected(size).pairs()
}

spec fn is_just_enough(socks: Quantity, pairs: Int, survival: Survival) -> Bool {
  socks % 12 == 0
    and survival.survivors(socks, :knitting) >= 2 * pairs
    and (socks == 0 or survival.survivors(socks - 12, :knitting) < 2 * pairs)
}

spec fn is_out_of_reach(pairs: Int, survival: Survival) -> Bool {
  survival.survivors(sizes.max_quantity / 12 * 12, :knitting) < 2 * pairs
}

// Whether `after` is `before` with one more lot, all of whose socks are in `part`, being knitted.
spec fn adds_lot(before: Forecast, after: Forecast, extra: Lot, part: Part) -> Bool {
  extra.parts == [part]
    and part.stage == :knitting
    and after.lots == before.lots + [extra]
    and (after.order, after.survival) == (before.order, before.survival)
    and every bath: Size { after.baths_run.has(bath) == before.baths_run.has(bath) }
}

// Once the proposed lot is underway, in whichever bath, nothing more is proposed.
pub proof fn a_shortfall_is_knitted_once(
  before: Forecast,
  after: Forecast,
  extra: Lot,
  part: Part,
) {
  require adds_lot(before, after, extra, part) and before.proposal() == part.socks
  claim after.proposal() == BySize {}

  prove every size: SockSize { after.missing_pairs(size) == 0 } by {
    extra_lots_count(before, after, extra, part, size)
  }
}

// An extra lot of any size adds at least its own surviving pairs to the forecast.
pub proof fn extra_lots_count(
  before: Forecast,
  after: Forecast,
  extra: Lot,
  part: Part,
  size: SockSize,
) {
  require adds_lot(before, after, extra, part)

  spec own_pairs = before.survival.survivors(part.socks.at(size), :knitting) / 2
  claim after.expected(size).pairs() >= before.expected(size).pairs() + own_pairs

  chances = before.lots.flat_map(lot => lot.parts).map(it => before.chance_of(it, size))
  more = after.lots.flat_map(lot => lot.parts).map(it => after.chance_of(it, size))
  prove more == chances + [before.chance_of(part, size)]
  one_more_chance(chances, more)
}

proof fn one_more_chance(chances: [Chance], more: [Chance]) {
  require more.size == chances.size + 1 and more[..chances.size] == chances
  claim pairing.pairs_by_hand(in_whole_socks(more))
    >= pairing.pairs_by_hand(in_whole_socks(chances)) + more[chances.size].millionths / whole / 2

  (was, now) = (in_whole_socks(chances), in_whole_socks(more))
  prove every at in 0..was.size { more[..at] == chances[..at] and now[at] == was[at] }
  prove now[..was.size] == was
}
