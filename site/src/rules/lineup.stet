// When each card in the Knitting column is expected to have a line.
import ./factory { Card, Factory }
import ./lines { Run, share_out }
import ./lots { Part }
import ./schedule { Schedule }
import ./workdays { Day }

pub type Lineup {
  pub readonly schedule: Schedule,
  pub readonly busy_lines: Size,
  // This is the day that a new lot would start, if it waited its turn.
  pub readonly next_start: Day,
  runs: Map<Int, Run>,
}

pub fn Lineup.new(factory: Factory, today: Day) -> Lineup {
  schedule = Schedule { pace: factory.pace, today }
  cards = factory.queued()
  needs = cards.map(
    card => schedule.days_left(factory.queue.without_waits(card.id.lot, card.part, today))
  )

  // The last run is a new lot's. When it starts doesn't depend on how long it is.
  runs = match factory.pace.lines {
    some(count) => share_out(count, needs + [1])
    none => (needs + [1]).map(days => Run { first: 0, end: days })
  }

  var by_lot = Map<Int, Run>()
  for place, card in cards { by_lot[card.id.lot] = runs[place] }
  Lineup {
    schedule,
    busy_lines: runs[..cards.size].count(run => run.first == 0),
    next_start: workdays.plus(today, runs[cards.size].first),
    runs: by_lot,
  }
}

pub fn Lineup.has_free_line(self) -> Bool { @next_start == workdays.plus(@schedule.today, 0) }

// The day that a card should get a line. It's none unless the card is waiting for one.
pub fn Lineup.waits_until(self, card: Card) -> Day? {
  run = try @run_of(card)
  if run.first == 0 { none } else { workdays.plus(@schedule.today, run.first) }
}

// A card's socks, dated so that a Schedule has them leave knitting when the queue says they will.
pub fn Lineup.timed(self, card: Card) -> Part {
  claim result == Part { ..card.part, since: result.since }

  run = @run_of(card) else return card.part
  days = @schedule.pace.days(:knitting, card.part.socks.total())
  Part { ..card.part, since: workdays.plus(@schedule.today, run.end - days) }
}

fn Lineup.run_of(self, card: Card) -> Run? {
  if card.part.stage == :knitting { @runs.get(card.id.lot) } else { none }
}
