// A lot is a number of socks that were knitted together. It's counted each time it leaves a stage.
import json { Json }
import ./refusals { Refusal }
import ./schedule { Pace }
import ./sizes { BySize, SockSize }
import ./stages { Stage }
import ./workdays { Day }

part proofs/lots

// Socks from one lot that travel together. A part has a card on the board unless it's empty, which
// it is after a count with no good socks. `bath` is the dye bath that they're booked on, and later
// the one that they were dyed in. `since` is the day that their stage's work on them begins.
pub data Part { socks: BySize, stage: Stage, since: Day, bath: Size }

// A part whose socks were all rejected before dyeing never gets to its bath.
pub fn Part.uses_its_bath(self) -> Bool { @socks.total() > 0 or @stage.is_after_dyeing() }

pub fn Part.is_in_dyehouse(self) -> Bool { @stage == :dyeing and @socks.total() > 0 }

// What a planner enters when socks leave a stage. Any that are in neither number stay there.
pub data Tally { good: BySize, rejected: BySize }

// The record of a tally. `before` is the part as it was just before it was counted.
pub data Count { part: Size, before: Part, tally: Tally, day: Day }

pub type Lot {
  pub readonly number: Int,
  pub readonly order: Size,
  pub readonly knitted: BySize,
  pub readonly parts: List<Part>,
  pub readonly counts: List<Count>,
}
  // Every sock that was knitted is in a part, or was rejected at a count.
  claim every size in SockSize.all {
    @parts.sum(part => part.socks.at(size)) + @counts.sum(count => count.tally.rejected.at(size))
      == @knitted.at(size)
  }
  // Each count was of socks that the counts before it had left there, and the parts are just what
  // all of them have left. So a count can always be taken back, even in a lot from a backup.
  // allow(slow-guard): a lot has five counts for each of its few parts.
  claim every at, count in @counts {
    count.before.stage != :finished
      and count.tally.fits(count.before.socks)
      and follow(count.part, @knitted, @counts[..at]) == count.before.place()
  }
  claim @parts.size - 1 == @counts.count(count => count.splits())
  // allow(slow-guard): as above.
  claim every index, part in @parts { follow(index, @knitted, @counts) == part.place() }

pub Lot is Json

pub fn Lot.new(number: Int, order: Size, knitted: BySize, bath: Size, today: Day) -> Lot {
  Lot {
    number,
    order,
    knitted,
    parts: [Part { socks: knitted, stage: :knitting, since: today, bath }],
    counts: [],
  }
}

// The socks that have passed every stage.
pub fn Lot.good(self, size: SockSize) -> Int {
  @parts.sum(part => if part.stage == :finished { part.socks.at(size) } else { 0 })
}

pub fn Lot.rejected(self, size: SockSize) -> Int {
  @counts.sum(count => count.tally.rejected.at(size))
}

// The socks that are still somewhere on the floor.
pub fn Lot.unfinished(self, size: SockSize) -> Int {
  @parts.sum(part => if part.stage == :finished { 0 } else { part.socks.at(size) })
}

// Whether any of its socks are booked on this bath, and have yet to reach the dyehouse.
pub fn Lot.is_bound_for(self, bath: Size) -> Bool {
  @parts.any(part => part.bath == bath and part.stage.is_before_dyeing() and part.socks.total() > 0)
}

pub proof fn every_sock_is_accounted_for(lot: Lot, size: SockSize) {
  claim lot.good(size) + lot.rejected(size) + lot.unfinished(size) == lot.knitted.at(size)
}

// Whether a tally counts some of these socks, and no more than there are in any size.
pub fn Tally.fits(self, socks: BySize) -> Bool {
  @good.total() + @rejected.total() > 0
    and SockSize.all.all(size => @good.at(size) + @rejected.at(size) <= socks.at(size))
}

// The good and the rejected socks together.
pub fn Tally.counted(self, size: SockSize) -> Int { @good.at(size) + @rejected.at(size) }

// The socks that a tally leaves at their stage.
pub fn Tally.leaves(self, socks: BySize) -> BySize {
  spec fits = every size: SockSize { @good.at(size) + @rejected.at(size) <= socks.at(size) }
  claim succeeds == (fits and @good.total() + @rejected.total() > 0)
  claim if succeeds {
    every size: SockSize {
      @good.at(size) + @rejected.at(size) + result.at(size) == socks.at(size)
    }
  }

  for size in SockSize.all {
    if @good.at(size) + @rejected.at(size) > socks.at(size) { fail Refusal.too_many(size) }
  }

  if @good.total() + @rejected.total() == 0 { fail Refusal.nothing_counted }
  BySize.from(size => socks.at(size) - @good.at(size) - @rejected.at(size))
}

// Moves a part's good socks to the next stage. Those that weren't counted become a new part.
pub fn Lot.count(edit self, part: Size, tally: Tally, pace: Pace, today: Day) {
  claim @knitted == old @knitted
  claim if fails { identical(self, old self) }
  claim if succeeds {
    before = (old @parts)[part]
    @parts[part].socks == tally.good
      and @parts[part].bath == before.bath
      and before.stage.next() == @parts[part].stage
      and @counts == old @counts + [Count { part, before, tally, day: today }]
  }

  claim every other in 0..old @parts.size { other == part or @parts[other] == (old @parts)[other] }

  before = copy (@parts.get(part) else fail Refusal.not_found)
  next = before.stage.next() else fail Refusal.already_finished
  left = tally.leaves(before.socks)

  @parts[part] = Part { ..before, socks: tally.good, stage: next, since: today }
  if left.total() > 0 {
    @parts.push(Part {
      ..before,
      socks: left,
      since: pace.start_of_rest(before, left.total(), today),
    })
  }

  @counts.push(Count { part, before, tally, day: today })
}

// Gives the latest count these rejects. The rest of the socks that it counted are good.
pub fn Lot.correct(edit self, rejected: BySize) {
  claim if fails { identical(self, old self) }

  last = copy (@counts.last() else fail Refusal.not_found)
  for size in SockSize.all {
    if rejected.at(size) > last.tally.counted(size) { fail Refusal.too_many_rejects(size) }
  }

  good = BySize.from(size => last.tally.counted(size) - rejected.at(size))
  @counts[@counts.size - 1].tally = Tally { good, rejected }
  @parts[last.part].socks = good
}

// Puts the socks of the latest count back at their stage, together with any that it left there.
// If it left any, they all have the bath of those, since the counted part may be empty.
pub fn Lot.take_back(edit self) {
  claim @knitted == old @knitted
  claim never panics
  claim if (old @counts).last() is some(undone) {
    booked = (old @parts)[if undone.splits() { old @parts.size - 1 } else { undone.part }]
    succeeds
      and @counts + [undone] == old @counts
      and @parts[undone.part] == Part { ..undone.before, bath: booked.bath }
  } else {
    fails and identical(self, old self)
  }

  last = @counts.pop() else fail Refusal.not_found
  bath = if last.splits() { @parts.remove(@parts.size - 1).bath } else { @parts[last.part].bath }
  @parts[last.part] = Part { ..last.before, bath }
}

// Whether the latest count put socks on two cards that now have different baths.
pub fn Lot.is_booked_apart(self) -> Bool {
  last = @counts.last() else return false
  moved = @parts[last.part]
  last.splits() and moved.socks.total() > 0 and moved.bath != @parts[@parts.size - 1].bath
}

// Whether socks that a count left in the dyehouse have another bath than the one that dyed them.
// Only a damaged backup has any.
pub fn Lot.has_redyed_part(self) -> Bool {
  for index, split in @counts.filter(count => count.splits()) {
    if split.before.stage == :dyeing and @parts[index + 1].bath != split.before.bath { return true }
  }

  false
}

// Books a part on another dye bath.
pub fn Lot.rebook(edit self, part: Size, bath: Size) {
  claim @knitted == old @knitted and @counts == old @counts

  // Socks that have been dyed keep their bath, since that decides what they can be paired with.
  claim every index, before in old @parts {
    if before.stage.is_after_dyeing() { @parts[index] == before }
  }

  if part >= @parts.size { fail Refusal.not_found }
  if @parts[part].stage.is_after_dyeing() { fail Refusal.already_dyed }
  @parts[part].bath = bath
}

pub fn Count.is_out_of(self, bath: Size) -> Bool {
  @before.stage == :dyeing and @before.bath == bath
}

// Whether all that the count at this position left behind have since been counted out of that
// stage too, in however many counts.
pub fn Lot.is_settled(self, at: Size) -> Bool {
  require at < @counts.size
  claim result == not @has_socks_left_by(at)

  if not @counts[at].splits() { return true }

  // A count that leaves some of those socks behind again passes them on to a new part.
  var waiting: Int? = none, parts = 1
  for index, count in @counts {
    invariant parts == 1 + @counts[..index].count(earlier => earlier.splits())
    invariant if waiting is some(part) {
      is_left_by(at, part, @counts[..index]) and 0 <= part < parts
    }

    // Of the parts that have those socks, `waiting` is still at the stage and the rest are past it.
    invariant every part: Size {
      if is_left_by(at, part, @counts[..index]) {
        followed(part, @knitted, @counts[..index]) is some(place)
          and Int(place.stage) >= Int(@counts[at].before.stage)
          and (place.stage == @counts[at].before.stage) == (waiting == part)
      }
    }

    if index == at or count.part == waiting {
      waiting = if count.splits() { parts } else { none }
    }

    if count.splits() { parts += 1 }
  }

  waiting is none
}

// Whether any socks that the count at this position left behind are still at that stage.
pub spec fn Lot.has_socks_left_by(self, at: Int) -> Bool {
  any index, part in @parts {
    is_left_by(at, index, @counts) and part.stage == @counts[at].before.stage
  }
}

// Whether a part was split off by the count at this position, or later on from a part that was.
spec fn is_left_by(at: Int, part: Int, counts: [Count]) -> Bool {
  claim if result {
    0 <= at < counts.size
      and counts[at].splits()
      and 0 < part <= counts.count(count => count.splits())
  }

  last = counts.last() else return false
  earlier = counts[..counts.size - 1]
  if last.splits() and part == counts.count(count => count.splits()) {
    earlier.size == at or is_left_by(at, last.part, earlier)
  } else {
    is_left_by(at, part, earlier)
  }
}

// Whether a count left socks behind, as a new part.
fn Count.splits(self) -> Bool {
  @tally.good.total() + @tally.rejected.total() < @before.socks.total()
}

// What the counts settle about a part. They don't settle its bath until it has left dyeing.
data Place { socks: BySize, stage: Stage, dyed_in: Size? }

fn Part.place(self) -> Place {
  Place {
    socks: @socks,
    stage: @stage,
    dyed_in: if @stage.is_after_dyeing() { @bath } else { none },
  }
}

fn Count.moved(self) -> Place {
  Part { ..@before, socks: @tally.good, stage: @before.stage.next() else :finished }.place()
}

fn Count.stayed(self) -> Place {
  Tally { good, rejected } = @tally
  socks = BySize.from(size => max(0, @before.socks.at(size) - good.at(size) - rejected.at(size)))
  Part { ..@before, socks }.place()
}

// Where these counts leave a part, or none if they don't make one with that index.
fn follow(part: Size, knitted: BySize, counts: [Count]) -> Place? {
  claim never panics
  claim result == followed(part, knitted, counts)

  var place: Place? = none, parts = 1
  if part == 0 {
    place = Place { socks: knitted, stage: :knitting, dyed_in: none }
  }

  for at, count in counts {
    // The part is where the counts so far have left it.
    invariant place == followed(part, knitted, counts[..at])
    invariant parts == 1 + counts[..at].count(earlier => earlier.splits())

    if count.part == part and part < parts { place = count.moved() }
    if not count.splits() { continue }
    if parts == part { place = count.stayed() }
    parts += 1
  }

  place
}

spec fn followed(part: Size, knitted: BySize, counts: [Count]) -> Place? {
  claim (result is none) == (part > counts.count(count => count.splits()))

  newest = counts.count(count => count.splits())
  if part > newest { return none }
  last = counts.last() else return Place { socks: knitted, stage: :knitting, dyed_in: none }
  if last.splits() and part == newest { return last.stayed() }
  if last.part == part { last.moved() } else { followed(part, knitted, counts[..counts.size - 1]) }
}

pub spec fn Lot.has_part_dyed_in(self, bath: Size) -> Bool {
  any part in @parts { part.stage.is_after_dyeing() and part.bath == bath }
}
