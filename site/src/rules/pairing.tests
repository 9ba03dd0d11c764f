const rib = Kind { style: "Rib", size: :medium, bath: 0 }

fn pairs_and_odd(other: Kind) -> (Int, Int) {
  piles = Piles([Bundle { kind: rib, socks: 5 }, Bundle { kind: other, socks: 3 }])
  (piles.pairs(), piles.odd())
}

test "odd socks from two bundles make a pair if they match" { expect pairs_and_odd(rib) == (4, 0) }

test "socks that differ in style, size or bath stay odd" {
  expect pairs_and_odd(Kind { ..rib, style: "Trail" }) == (3, 2)
  expect pairs_and_odd(Kind { ..rib, size: :large }) == (3, 2)
  expect pairs_and_odd(Kind { ..rib, bath: 1 }) == (3, 2)
  expect pairs_and_odd(Kind { ..rib, bath: none }) == (3, 2)
}
