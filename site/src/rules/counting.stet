// Counts a card out of its stage, and corrects or takes back a count.
part of factory

// A count has to be of socks that are there, and that have somewhere to go.
pub spec fn Factory.can_count(self, id: PartId, tally: Tally) -> Bool {
  part = @part(id) else return false
  is_shut_out = part.stage.next() == :dyeing and tally.good.total() > 0 and @has_run(part.bath)
  tally.fits(part.socks) and part.stage != :finished and not is_shut_out
}

pub fn Factory.count(edit self, id: PartId, tally: Tally, today: Day) {
  claim succeeds == (old self).can_count(id, tally)
  claim if fails { identical(self, old self) }

  // No sock goes into a bath that has run, where it would be taken to match socks that it doesn't.
  claim if succeeds and tally.good.total() > 0 {
    counted = (old self).locate(id).1
    counted.stage.next() != :dyeing or not (old self).has_run(counted.bath)
  }

  (index, part) = @locate(id)
  enters_dyeing = part.stage == :toe_closing and tally.good.total() > 0
  if enters_dyeing and @has_run(part.bath) { fail Refusal.bath_has_run }
  @lots[index].count(id.part, tally, @pace, today)
  if part.stage == :knitting {
    left = part.socks.total() - tally.good.total() - tally.rejected.total()
    @queue.count(id.lot, part, left, @pace, today)
  }
}

// A correction can't reject socks that weren't counted, or slip socks into a bath that has run.
pub spec fn Factory.can_correct(self, number: Int, rejected: BySize) -> Bool {
  lot = @lot(number) else return false
  Count { part, before, tally, .. } = lot.counts.last() else return false
  is_shut_out =
    before.stage == :toe_closing and tally.good.total() == 0 and @has_run(lot.parts[part].bath)
  every size: SockSize {
    counted = tally.good.at(size) + tally.rejected.at(size)
    if is_shut_out { rejected.at(size) == counted } else { rejected.at(size) <= counted }
  }
}

// All else about the lot's counts and parts, such as their days, stages and baths, is as it was.
pub spec fn is_corrected(before: Factory, after: Factory, number: Int, rejected: BySize) -> Bool {
  (some(was), some(now)) = (before.lot(number), after.lot(number)) else return false
  (some(wrong), some(right)) = (was.counts.last(), now.counts.last()) else return false
  good = right.tally.good
  keeps_its_socks = every size: SockSize {
    good.at(size) + rejected.at(size) == wrong.tally.good.at(size) + wrong.tally.rejected.at(size)
  }

  keeps_its_socks
    and right == Count { ..wrong, tally: Tally { good, rejected } }
    and now.counts == was.counts[..was.counts.size - 1] + [right]
    and now.parts.size == was.parts.size
    and every index, part in was.parts {
      now.parts[index] == if index == wrong.part { Part { ..part, socks: good } } else { part }
    }
}

pub fn Factory.correct(edit self, number: Int, rejected: BySize) {
  claim succeeds == (old self).can_correct(number, rejected)
  claim if succeeds {
    is_corrected(old self, self, number, rejected)
  } else {
    identical(self, old self)
  }

  index = @position_of(number)
  var lot = copy @lots[index]
  part = (lot.counts.last() else fail Refusal.not_found).part
  was_empty = lot.parts[part].socks.total() == 0
  lot.correct(rejected)

  moved = lot.parts[part]
  enters_dyeing = moved.stage == :dyeing and was_empty and moved.socks.total() > 0
  if enters_dyeing and @has_run(moved.bath) { fail Refusal.ran_without_them }
  @lots[index] = lot
}

// This is for a count that never happened, but the board can't tell whether it did. So it's refused
// wherever it could end with socks put down to a bath that they weren't dyed in.
pub fn Factory.take_back(edit self, number: Int) {
  claim never panics

  // A bath that any socks have missed is never reopened.
  claim every bath: Size {
    if (old self).has_run(bath) and any lot in old @lots { lot.is_bound_for(bath) } {
      @has_run(bath)
    }
  }

  index = @position_of(number)
  last = copy (@lots[index].counts.last() else fail Refusal.not_found)
  moved = copy @lots[index].parts[last.part]
  if moved.stage == :dyeing and moved.socks.total() > 0 and @has_run(moved.bath) {
    fail Refusal.dyed_since
  }

  if @lots[index].is_booked_apart() { fail Refusal.booked_apart }

  var after = copy self
  after.lots[index].take_back()
  if @has_run(moved.bath) and not after.has_run(moved.bath) {
    if @lots.first_where(lot => lot.is_bound_for(moved.bath)) is some(late) {
      fail Refusal.missed_by(late.number)
    }
  }

  if last.before.stage == :knitting {
    after.queue.take_back(number)
    if not @lots[index].parts.any(part => part.stage == :knitting) { after.queue.put_first(number) }
  }

  self = after
}
