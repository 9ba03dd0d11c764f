// Shares the knitting lines among the cards of a queue. Days here are working days, and today is 0.

pub type Lines = Int where 1 <= it <= 99, "Enter a whole number from 1 to 99, or leave it blank."

// The days that a card has a line, from `first` up to but not including `end`.
pub data Run { first: Int, end: Int }

// `needs` has the days that each card still needs, from the top of the queue.
pub fn share_out(lines: Lines, needs: [Int]) -> List<Run> {
  require needs.all(days => days >= 1)

  // A card is knitted in one go, for just the days that it needs.
  claim result.size == needs.size and every at, run in result { run.end == run.first + needs[at] }
  claim takes_turns(lines, result)

  // The top cards have a line today, and nobody starts before a card that's above them.
  claim every at, run in result { (run.first == 0) == (at < lines) }
  claim every at in 1..result.size { result[at - 1].first <= result[at].first }

  // No day has more cards knitting than there are lines, and no line is idle while a card waits.
  claim every day: Int { knitting_on(day, result) <= lines }
  claim every run in result {
    every day in 0..run.first { knitting_on(day, result) == lines }
  }

  var free_on = List.filled(lines, 0), runs = List<Run>()
  for at, days in needs {
    invariant every line, day in free_on { day >= 0 and (day == 0) == (line >= at) }
    invariant every run in runs {
      every day in free_on { run.first <= day }
    }

    // A line has no gaps, so it's knitting one card on each day until it's free.
    invariant every day: Int {
      day < 0 or knitting_on(day, runs) == free_on.count(free => day < free)
    }

    first = free_on.min() else panic("there's always a line")
    line = free_on.find(first) else panic("one of them is the first")
    prove every day in 0..first { knitting_on(day, runs) == lines } by {
      prove free_on.count(free => day < free) == lines
    }

    runs.push(Run { first, end: first + days })
    free_on[line] = first + days
  }

  runs
}

spec fn knitting_on(day: Int, runs: [Run]) -> Int { runs.count(run => run.first <= day < run.end) }

// Each card starts on the first day on which those above it leave a line free.
spec fn takes_turns(lines: Int, runs: [Run]) -> Bool {
  last = runs.last() else return true
  above = runs[..runs.size - 1]
  takes_turns(lines, above)
    and last.first >= 0
    and knitting_on(last.first, above) < lines
    and every day in 0..last.first { knitting_on(day, above) == lines }
}

// So a card that joins at the bottom delays no other, however long it is.
pub proof fn the_last_card_delays_nobody(lines: Lines, before: [Run], after: [Run]) {
  require takes_turns(lines, before) and takes_turns(lines, after)
  require after.size == before.size + 1
    and every at, run in before { run.end - run.first == after[at].end - after[at].first }

  claim after[..before.size] == before

  if before.size > 0 {
    the_last_card_delays_nobody(lines, before[..before.size - 1], after[..before.size])
  }
}
