// What's saved of the knitting queue: its order, and the days that lots have spent without a line.
// It's kept apart from the lots, so that it can't change a count or a bath. A lot has at most one
// card that's being knitted, so here it's known by its number.
import json { Json }
import ./factory { Card, can_save, is_a_date }
import ./lots { Lot, Part }
import ./schedule { Pace }
import ./workdays { Day }

pub type Queue {
  // Lots that aren't listed come after those that are, from the oldest.
  order: List<Int> = [],
  // This only has the lots that have ever had to wait. The others go by their own cards' days.
  progress: Map<Int, Progress> = Map(),
}

pub Queue is Json

// `since` is the card's, put off by the days that it waited before `stopped_on`, which is none
// while it has a line. `earlier` has the same for each card that a count replaced, to go back to.
data Progress { since: Day, earlier: List<Day>, stopped_on: Day? }

pub fn Queue.new() -> Queue { Queue {} }

// Puts cards that are being knitted in their order, from the top.
pub fn Queue.sorted(self, cards: [Card]) -> List<Card> {
  claim is_permutation(result, cards)

  var places = Map<Int, Size>()
  for place, number in @order { places[number] = place }
  cards.sorted_by(card => places.get(card.id.lot) else @order.size)
}

pub fn Queue.put_first(edit self, number: Int) {
  @order.retain(other => other != number)
  @order.insert(0, number)
}

pub fn Queue.rearrange(edit self, cards: [Card]) { @order = cards.map(card => card.id.lot) }

// The day that a card would have started, if the days that it has had on a line were the ones just
// before today.
pub fn Queue.start_without_waits(self, card: Card, today: Day) -> Day {
  progress = @progress.get(card.id.lot) else return card.part.since
  progress.put_off(progress.since, today)
}

// Takes a lot off its line, unless it's off it already.
pub fn Queue.stop(edit self, lot: Lot, part: Part, today: Day) {
  spec has_real_days =
    can_save(part.since) and lot.counts.all(count => can_save(count.before.since))
  claim if (old self).is_in_range() and is_a_date(today) and has_real_days { @is_in_range() }

  if edit @progress.get(lot.number) is some(progress) {
    if progress.stopped_on is none { progress.stopped_on = today }
    return
  }

  earlier =
    lot.counts.filter(count => count.before.stage == :knitting).map(count => count.before.since)
  @progress[lot.number] = Progress { since: part.since, earlier, stopped_on: today }
}

// Puts a lot on a line, unless it's on one already.
pub fn Queue.resume(edit self, number: Int, today: Day) {
  claim if (old self).is_in_range() and is_a_date(today) { @is_in_range() }

  if edit @progress.get(number) is some(progress) {
    progress = Progress { ..progress.as_of(today), stopped_on: none }
  }
}

// Follows a count out of knitting, which leaves this many socks behind.
pub fn Queue.count(edit self, number: Int, counted: Part, left: Int, pace: Pace, today: Day) {
  claim if (old self).is_in_range() and is_a_date(today) and 0 <= left <= counted.socks.total() {
    @is_in_range()
  }

  if edit @progress.get(number) is some(progress) {
    progress = progress.as_of(today)
    progress.earlier.push(progress.since)
    progress.since = pace.start_of_rest(Part { ..counted, since: progress.since }, left, today)
  }
}

// Follows the taking back of a count out of knitting.
pub fn Queue.take_back(edit self, number: Int) {
  claim if (old self).is_in_range() { @is_in_range() }

  if edit @progress.get(number) is some(progress) {
    if progress.earlier.pop() is some(day) { progress.since = day }
  }
}

pub fn Queue.is_in_range(self) -> Bool { @progress.all((_, progress) => progress.is_in_range()) }

fn Progress.is_in_range(self) -> Bool {
  can_save(@since) and @earlier.all(day => can_save(day)) and can_save(@stopped_on else @since)
}

// A card that's waiting keeps the days that it had before it stopped, and can start today.
fn Progress.put_off(self, since: Day, today: Day) -> Day {
  stopped_on = @stopped_on else return since
  min(workdays.plus(since, max(0, workdays.between(stopped_on, today))), today)
}

fn Progress.as_of(self, today: Day) -> Progress {
  claim if @is_in_range() and is_a_date(today) { result.is_in_range() }

  Progress {
    since: @put_off(@since, today),
    earlier: @earlier.map(day => @put_off(day, today)),
    stopped_on: @stopped_on.map(_ => today),
  }
}
