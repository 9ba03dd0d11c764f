// A pair is two socks of the same style, size and dye bath.
import ./sizes { SockSize }

// Two socks match if their kinds are equal. `bath` is none for socks that have yet to be given one.
pub data Kind { style: Text, size: SockSize, bath: Size? }

pub data Bundle { kind: Kind, socks: Size }

// Socks that have been sorted into a pile for each kind.
pub type Piles { pub readonly socks: Map<Kind, Int> }
  claim every _, count in @socks { count >= 0 }

pub fn Piles.new(bundles: [Bundle]) -> Piles {
  // A pile has all the socks of its kind, and no others.
  claim every kind: Kind { (result.socks.get(kind) else 0) == socks_of(bundles, kind) }
  claim result.pairs() == pairs_by_hand(bundles)

  // Every sock is in one pair, or is reported as odd.
  claim 2 * result.pairs() + result.odd() == bundles.sum(bundle => bundle.socks)

  var socks = Map<Kind, Int>()
  for at, bundle in bundles {
    invariant every kind: Kind { (socks.get(kind) else 0) == socks_of(bundles[..at], kind) }
    invariant socks.values().sum(count => count / 2) == pairs_by_hand(bundles[..at])
    invariant 2 * pairs_by_hand(bundles[..at]) + socks.values().sum(count => count % 2)
      == bundles[..at].sum(sorted => sorted.socks)

    socks.get_or_insert(bundle.kind, 0) += bundle.socks
  }

  Piles { socks }
}

pub fn Piles.pairs(self) -> Int { @socks.values().sum(count => count / 2) }

pub fn Piles.odd(self) -> Int { @socks.values().sum(count => count % 2) }

pub spec fn socks_of(bundles: [Bundle], kind: Kind) -> Int {
  bundles.sum(bundle => if bundle.kind == kind { bundle.socks } else { 0 })
}

// The pairs that someone would make by taking one bundle at a time, and adding to it any matching
// sock that was left over from before.
pub spec fn pairs_by_hand(bundles: [Bundle]) -> Int {
  last = bundles.last() else return 0
  earlier = bundles[..bundles.size - 1]
  pairs_by_hand(earlier) + (socks_of(earlier, last.kind) % 2 + last.socks) / 2
}

// The pairs in bundles of one style and size, taken a bath at a time.
pub proof fn pairs_go_bath_by_bath(bundles: [Bundle], style: Str, size: SockSize, baths: Size) {
  require every bundle in bundles {
    bundle.kind.style == style
      and bundle.kind.size == size
      and if bundle.kind.bath is some(bath) { bath < baths }
  }

  claim pairs_by_hand(bundles) == pairs_in_baths(bundles, baths) + socks_in_bath(bundles, none) / 2

  if bundles.size > 0 {
    pairs_go_bath_by_bath(bundles[..bundles.size - 1], style, size, baths)
    last_bundle_adds_to_one_bath(bundles, baths)
  }
}

pub spec fn pairs_in_baths(bundles: [Bundle], baths: Size) -> Int {
  range_list(0, baths).sum(bath => socks_in_bath(bundles, bath) / 2)
}

pub spec fn socks_in_bath(bundles: [Bundle], bath: Int?) -> Int {
  bundles.sum(bundle => if bundle.kind.bath == bath { bundle.socks } else { 0 })
}

proof fn last_bundle_adds_to_one_bath(bundles: [Bundle], baths: Size) {
  require bundles.size > 0

  spec last = bundles[bundles.size - 1]
  spec earlier = bundles[..bundles.size - 1]
  claim pairs_in_baths(bundles, baths) - pairs_in_baths(earlier, baths)
    == if last.kind.bath is some(bath) and bath < baths {
      (socks_in_bath(earlier, bath) % 2 + last.socks) / 2
    } else {
      0
    }

  if baths > 0 { last_bundle_adds_to_one_bath(bundles, baths - 1) }
}
