// The days of every card, and of a new lot, allowing for any wait for a knitting line.
import ./factory { Card, Factory }
import ./lines { Run, share_out }
import ./lots { Part }
import ./schedule { Job, Schedule }
import ./sizes { BySize }
import ./workdays { Day }

// Where a new lot joins the knitting queue.
pub table Turn | label: Str {
  last         | "Wait its turn"
  first        | "Knit it first"
}

pub type Lineup {
  pub readonly schedule: Schedule,
  pub readonly busy_lines: Size,
  // This is the day that a new lot would start, if it waited its turn.
  pub readonly next_start: Day,
  runs: Map<Int, Run>,
}

pub fn Lineup.new(factory: Factory, today: Day) -> Lineup {
  schedule = Schedule { pace: factory.pace, today }
  cards = factory.queued()
  needs = cards.map(card => {
    since = factory.queue.start_without_waits(card, today)
    schedule.days_left(Job { socks: card.part.socks, stage: :knitting, since })
  })

  // The last run is a new lot's. When it starts doesn't depend on how long it is.
  runs = match factory.pace.lines {
    some(count) => share_out(count, needs + [1])
    none => (needs + [1]).map(days => Run { first: 0, end: days })
  }

  var by_lot = Map<Int, Run>()
  for place, card in cards { by_lot[card.id.lot] = runs[place] }
  Lineup {
    schedule,
    busy_lines: runs[..cards.size].count(run => run.first == 0),
    next_start: workdays.plus(today, runs[cards.size].first),
    runs: by_lot,
  }
}

pub fn Lineup.has_free_line(self) -> Bool { @next_start == workdays.plus(@schedule.today, 0) }

// The day that a card should get a line. It's none unless the card is waiting for one.
pub fn Lineup.waits_until(self, card: Card) -> Day? {
  run = try @run_of(card)
  if run.first == 0 { none } else { workdays.plus(@schedule.today, run.first) }
}

// The first day on which a card could go into a dye bath.
pub fn Lineup.ready_day(self, card: Card) -> Day { @schedule.ready_day(@job_of(card)) }

// The working days that a card would wait for a bath. It's negative if the card would be late.
pub fn Lineup.days_to_spare(self, card: Card, bath_day: Day) -> Int {
  @schedule.days_to_spare(@job_of(card), bath_day)
}

pub fn Lineup.finish_day(self, card: Card, bath_day: Day) -> Day {
  @schedule.finish_day(@job_of(card), bath_day)
}

// A card in the queue is dated so that it leaves knitting when the queue says that it will.
pub fn Lineup.job_of(self, card: Card) -> Job {
  claim (result.socks, result.stage) == (card.part.socks, card.part.stage)

  Part { socks, stage, since, .. } = card.part
  run = @run_of(card) else return Job { socks, stage, since }
  days = @schedule.pace.days(:knitting, socks.total())
  Job { socks, stage, since: workdays.plus(@schedule.today, run.end - days) }
}

// The day that a new lot would get a line.
pub fn Lineup.start_day(self, turn: Turn) -> Day {
  if turn == :first { workdays.plus(@schedule.today, 0) } else { @next_start }
}

pub fn Lineup.new_job(self, socks: BySize, turn: Turn) -> Job {
  Job { socks, stage: :knitting, since: @start_day(turn) }
}

fn Lineup.run_of(self, card: Card) -> Run? {
  if card.part.stage == :knitting { @runs.get(card.id.lot) } else { none }
}
