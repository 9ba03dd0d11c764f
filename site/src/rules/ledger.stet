// Adds up where every sock is, and pairs those that are finished.
import ./factory { Factory }
import ./lots { Lot }
import ./pairing { Bundle, Kind, Piles }
import ./sizes { SockSize }

pub type Balance {
  pub readonly good: Int = 0,
  pub readonly rejected: Int = 0,
  pub readonly unfinished: Int = 0,
  pub readonly knitted: Int = 0,
}
  claim @good + @rejected + @unfinished == @knitted

pub fn Balance.new(counted: [Lot]) -> Balance {
  claim result.knitted == counted.sum(lot => lot.knitted.total())

  var balance = Balance {}
  for lot in counted {
    balance = balance.plus(lot, :small).plus(lot, :medium).plus(lot, :large)
  }

  balance
}

fn Balance.plus(self, lot: Lot, size: SockSize) -> Balance {
  Balance {
    good: @good + lot.good(size),
    rejected: @rejected + lot.rejected(size),
    unfinished: @unfinished + lot.unfinished(size),
    knitted: @knitted + lot.knitted.at(size),
  }
}

// The socks of one size that have passed every stage, from lots that are all of this style.
pub fn finished(style_lots: [Lot], style: Str, size: SockSize) -> Piles {
  parts = style_lots.flat_map(lot => lot.parts).filter(part => part.stage == :finished)
  Piles(parts.map(part => Bundle {
    kind: Kind { style, size, bath: part.bath },
    socks: part.socks.at(size),
  }))
}

// An order's finished socks of one size from one bath.
pub data Shelf { order: Size, size: SockSize, bath: Size, pairs: Int, has_odd_sock: Bool }

pub fn shelves(factory: Factory) -> List<Shelf> {
  var found = List<Shelf>()
  for order, details in factory.orders {
    for size in SockSize.all {
      for kind, socks in finished(factory.lots_for(order), details.style, size).socks {
        if socks == 0 { continue }
        bath = kind.bath else panic("a finished sock has a bath")
        found.push(Shelf { order, size, bath, pairs: socks / 2, has_odd_sock: socks % 2 == 1 })
      }
    }
  }

  found
}
