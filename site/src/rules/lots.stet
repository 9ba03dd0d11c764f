// A lot is a number of socks that were knitted together. It's counted each time it leaves a stage.
import json { Json }
import ./refusals { Refusal }
import ./sizes { BySize, SockSize }
import ./stages { Stage }
import ./workdays { Day }

// Socks from one lot that travel together, and have a card on the board. `bath` is the dye bath
// that they're booked on, and later the one that they were dyed in.
pub data Part { socks: BySize, stage: Stage, since: Day, bath: Size }

// What a planner enters when socks leave a stage. Any that are in neither number stay there.
pub data Tally { good: BySize, rejected: BySize }

// The record of a tally. `before` is the part as it was just before it was counted.
pub data Count { part: Size, before: Part, tally: Tally, day: Day }

pub type Lot {
  pub readonly number: Int,
  pub readonly order: Size,
  pub readonly knitted: BySize,
  pub readonly parts: List<Part>,
  pub readonly counts: List<Count>,
}
  // Every sock that was knitted is in a part, or was rejected at a count.
  claim every size in SockSize.all {
    @parts.sum(part => part.socks.at(size)) + @counts.sum(count => count.tally.rejected.at(size))
      == @knitted.at(size)
  }

pub Lot is Json

pub fn Lot.new(number: Int, order: Size, knitted: BySize, bath: Size, today: Day) -> Lot {
  Lot {
    number,
    order,
    knitted,
    parts: [Part { socks: knitted, stage: :knitting, since: today, bath }],
    counts: [],
  }
}

// The socks that have passed every stage.
pub fn Lot.good(self, size: SockSize) -> Int {
  @parts.sum(part => if part.stage == :finished { part.socks.at(size) } else { 0 })
}

pub fn Lot.rejected(self, size: SockSize) -> Int {
  @counts.sum(count => count.tally.rejected.at(size))
}

// The socks that are still somewhere on the floor.
pub fn Lot.unfinished(self, size: SockSize) -> Int {
  @parts.sum(part => if part.stage == :finished { 0 } else { part.socks.at(size) })
}

pub proof fn every_sock_is_accounted_for(lot: Lot, size: SockSize) {
  claim lot.good(size) + lot.rejected(size) + lot.unfinished(size) == lot.knitted.at(size)
}

// The socks that a tally leaves at their stage.
pub fn Tally.leaves(self, socks: BySize) -> BySize {
  spec fits = every size: SockSize { @good.at(size) + @rejected.at(size) <= socks.at(size) }
  claim succeeds == (fits and @good.total() + @rejected.total() > 0)
  claim if succeeds {
    every size: SockSize {
      @good.at(size) + @rejected.at(size) + result.at(size) == socks.at(size)
    }
  }

  for size in SockSize.all {
    if @good.at(size) + @rejected.at(size) > socks.at(size) { fail Refusal.too_many(size) }
  }

  if @good.total() + @rejected.total() == 0 { fail Refusal.nothing_counted }
  BySize.from(size => socks.at(size) - @good.at(size) - @rejected.at(size))
}

// Moves a part's good socks to the next stage. Those that weren't counted become a new part.
pub fn Lot.count(edit self, part: Size, tally: Tally, today: Day) {
  claim @knitted == old @knitted
  claim if fails { identical(self, old self) }
  claim if succeeds {
    before = (old @parts)[part]
    @parts[part].socks == tally.good
      and @parts[part].bath == before.bath
      and before.stage.next() == @parts[part].stage
      and @counts == old @counts + [Count { part, before, tally, day: today }]
  }

  claim every other in 0..old @parts.size { other == part or @parts[other] == (old @parts)[other] }

  before = copy (@parts.get(part) else fail Refusal.not_found)
  next = before.stage.next() else fail Refusal.already_finished
  left = tally.leaves(before.socks)

  @parts[part] = Part { ..before, socks: tally.good, stage: next, since: today }
  if left.total() > 0 { @parts.push(Part { ..before, socks: left }) }
  @counts.push(Count { part, before, tally, day: today })
}

// Puts the socks of the latest count back at their stage, together with any that it left there.
pub fn Lot.take_back(edit self) {
  claim @knitted == old @knitted

  last = @counts.pop() else fail Refusal.not_found
  moved = copy @parts[last.part]
  was_split = last.tally.good.total() + last.tally.rejected.total() < last.before.socks.total()
  left = if was_split { @parts.remove(@parts.size - 1).socks } else { BySize {} }
  socks = BySize.from(size => moved.socks.at(size) + last.tally.rejected.at(size) + left.at(size))
  @parts[last.part] = Part { ..last.before, socks, bath: moved.bath }
}

// Books a part on another dye bath.
pub fn Lot.rebook(edit self, part: Size, bath: Size) {
  claim @knitted == old @knitted and @counts == old @counts

  // Socks that have been dyed keep their bath, since that decides what they can be paired with.
  claim every index, before in old @parts {
    if before.stage.is_after_dyeing() { @parts[index] == before }
  }

  if part >= @parts.size { fail Refusal.not_found }
  if @parts[part].stage.is_after_dyeing() { fail Refusal.already_dyed }
  @parts[part].bath = bath
}
