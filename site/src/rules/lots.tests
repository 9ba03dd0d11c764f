import json

fn tally(good: BySize, rejected: BySize = BySize {}) -> Tally { Tally { good, rejected } }

test "good socks move on, and those that weren't counted stay as a new part" {
  var lot = Lot(101, 0, BySize(10, 20, 30), 0, 99)
  lot.count(0, tally(BySize(9, 12, 0), BySize(1, 3, 0)), Pace {}, 102)

  expect lot.parts == [
    Part { socks: BySize(9, 12, 0), stage: :toe_closing, since: 102, bath: 0 },
    Part { socks: BySize(0, 5, 30), stage: :knitting, since: 99, bath: 0 },
  ]
  expect (lot.good(:medium), lot.rejected(:medium), lot.unfinished(:medium)) == (0, 3, 17)
}

test "a count can't be empty, or have more socks of a size than there are" {
  var lot = Lot(101, 0, BySize(10, 20, 30), 0, 100)
  expect lot.count(0, tally(BySize(0, 19, 0), BySize(0, 2, 0)), Pace {}, 100) fails :too_many(
    :medium
  )
  expect lot.count(0, tally(BySize {}), Pace {}, 100) fails :nothing_counted
  expect lot.count(1, tally(BySize(1, 0, 0)), Pace {}, 100) fails :not_found
}

test "socks are good once they've passed pairing, and then stay as they are" {
  var lot = Lot(101, 0, BySize(10, 0, 0), 0, 100)
  for left in [9, 8, 7, 6, 5] {
    lot.count(0, tally(BySize(left, 0, 0), BySize(1, 0, 0)), Pace {}, 100)
  }

  expect (lot.good(:small), lot.rejected(:small), lot.unfinished(:small)) == (5, 5, 0)
  expect lot.count(0, tally(BySize(5, 0, 0)), Pace {}, 100) fails :already_finished
  expect lot.rebook(0, 1) fails :already_dyed
}

type Few = Int where 0 <= it <= 4

test "taking counts back retraces them" (steps: List<(Few, Few, Few)>) {
  var lot = Lot(101, 0, BySize(6, 0, 0), 0, 100), earlier = List<Lot>()
  for (part, good, rejected) in steps {
    before = copy lot
    lot.count(part, tally(BySize(good, 0, 0), BySize(rejected, 0, 0)), Pace {}, 101) catch _ {
      continue
    }

    earlier.push(before)
  }

  for before in reverse earlier {
    lot.take_back()
    expect lot == before
  }

  expect lot.take_back() fails :not_found
}

// Each of these still adds up to the 120 that were knitted.
test "a saved lot whose counts don't fit its parts isn't read" {
  var lot = Lot(101, 0, BySize(0, 120, 0), 0, 100)
  lot.count(0, tally(BySize(0, 117, 0), BySize(0, 3, 0)), Pace {}, 101)
  saved = json.encode(lot)
  expect json.try_decode<Lot>(saved) == lot

  for (right, wrong) in [
    (`"part":0`, `"part":7`),
    (`"good":{"small":0,"medium":117`, `"good":{"small":0,"medium":17`),
    (`"good":{"small":0,"medium":117`, `"good":{"small":0,"medium":118`),
    (`"before":{"socks":{"small":0`, `"before":{"socks":{"small":5`),
    (`"stage":"knitting"`, `"stage":"dyeing"`),
    (`"stage":"toe_closing"`, `"stage":"finished"`),
  ] {
    expect json.try_decode<Lot>(saved.replace(right, wrong)) is none
  }
}

test "a saved lot isn't read if its socks have another bath than they were counted out of" {
  var lot = Lot(101, 0, BySize(0, 120, 0), 0, 100)
  for day in 101..=103 { lot.count(0, tally(BySize(0, 120, 0)), Pace {}, day) }
  saved = json.encode(lot)
  expect json.try_decode<Lot>(saved) == lot
  expect json.try_decode<Lot>(saved.replace(`"since":103,"bath":0`, `"since":103,"bath":1`)) is none
}
