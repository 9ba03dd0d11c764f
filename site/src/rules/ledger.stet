// Adds up where every sock is, and pairs those that are finished.
import ./by_hand
import ./factory { Factory }
import ./lots { Lot }
import ./pairing { Bundle, Kind, Piles }
import ./sizes { SockSize }

pub type Balance {
  pub readonly good: Int = 0,
  pub readonly rejected: Int = 0,
  pub readonly unfinished: Int = 0,
  pub readonly knitted: Int = 0,
}
  claim @good + @rejected + @unfinished == @knitted

pub fn Balance.new(counted: [Lot]) -> Balance {
  claim result.knitted == counted.sum(lot => lot.knitted.total())

  var balance = Balance {}
  for lot in counted {
    balance = balance.plus(lot, :small).plus(lot, :medium).plus(lot, :large)
  }

  balance
}

fn Balance.plus(self, lot: Lot, size: SockSize) -> Balance {
  Balance {
    good: @good + lot.good(size),
    rejected: @rejected + lot.rejected(size),
    unfinished: @unfinished + lot.unfinished(size),
    knitted: @knitted + lot.knitted.at(size),
  }
}

// The socks of one size that have passed every stage, from lots that are all of this style.
pub fn finished(style_lots: [Lot], style: Str, size: SockSize) -> Piles {
  // A pile has the finished socks of its own size and bath, and no others.
  spec all_parts = style_lots.flat_map(lot => lot.parts)
  claim every kind: Kind {
    (result.socks.get(kind) else 0)
      == if kind.style == style and kind.size == size {
        by_hand.finished_socks(all_parts, size, kind.bath)
      } else {
        0
      }
  }

  claim every baths: Size {
    if every part in all_parts { part.bath < baths } {
      result.pairs()
        == range_list(0, baths).sum(bath => by_hand.finished_socks(all_parts, size, bath) / 2)
    }
  }

  parts = style_lots.flat_map(lot => lot.parts).filter(part => part.stage == :finished)
  bundles = parts.map(part => Bundle {
    kind: Kind { style, size, bath: part.bath },
    socks: part.socks.at(size),
  })

  prove every bath: Int? {
    pairing.socks_in_bath(bundles, bath) == by_hand.finished_socks(all_parts, size, bath)
  }

  prove every baths: Size {
    if every part in all_parts { part.bath < baths } {
      pairing.pairs_by_hand(bundles) == pairing.pairs_in_baths(bundles, baths)
    }
  } by {
    pairing.pairs_go_bath_by_bath(bundles, style, size, baths)
  }

  Piles(bundles)
}

// An order's finished socks of one size from one bath.
pub data Shelf { order: Size, size: SockSize, bath: Size, pairs: Int, has_odd_sock: Bool }

pub fn shelves(factory: Factory) -> List<Shelf> {
  // Each shelf's pairs and odd sock are the finished socks of its order, size and bath.
  claim every shelf in result {
    socks = by_hand.finished_socks(by_hand.parts_of(factory, shelf.order), shelf.size, shelf.bath)
    socks > 0 and shelf.pairs == socks / 2 and shelf.has_odd_sock == (socks % 2 == 1)
  }

  // No finished sock is left off, or listed twice.
  claim every spot: Spot {
    shelves_at(result, spot)
      == if spot.order < factory.orders.size { shelves_due(factory, spot) } else { 0 }
  }

  var found = List<Shelf>()
  for order, details in factory.orders {
    invariant every spot: Spot {
      shelves_at(found, spot) == if spot.order < order { shelves_due(factory, spot) } else { 0 }
    }

    for at, size in SockSize.all {
      invariant every spot: Spot {
        shelves_at(found, spot)
          == if spot.is_before(order, at) { shelves_due(factory, spot) } else { 0 }
      }

      piles = finished(factory.lots_for(order), details.style, size)
      for kind, socks in piles.socks {
        invariant every spot: Spot {
          is_done = spot.is_before(order, at)
            or (spot.order == order
              and spot.size == size
              and not _rest.has(Kind { style: details.style, size, bath: spot.bath }))
          shelves_at(found, spot) == if is_done { shelves_due(factory, spot) } else { 0 }
        }

        if socks == 0 { continue }
        bath = kind.bath else panic("a finished sock has a bath")
        found.push(Shelf { order, size, bath, pairs: socks / 2, has_odd_sock: socks % 2 == 1 })
      }
    }
  }

  found
}

data Spot { order: Size, size: SockSize, bath: Size }

spec fn Spot.is_before(self, order: Int, size: Int) -> Bool {
  @order < order or (@order == order and Int(@size) < size)
}

spec fn shelves_at(listed: [Shelf], spot: Spot) -> Int {
  listed.count(shelf => Spot { order: shelf.order, size: shelf.size, bath: shelf.bath } == spot)
}

spec fn shelves_due(factory: Factory, spot: Spot) -> Int {
  min(1, by_hand.finished_socks(by_hand.parts_of(factory, spot.order), spot.size, spot.bath))
}
