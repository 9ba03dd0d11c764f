// When socks will get where they're going. A stage takes whole working days, and the next one
// starts on the working day after.
import ./lines { Lines }
import ./lots { Part }
import ./sizes { BySize, dozen }
import ./stages { Stage }
import ./workdays { Day }

pub type SocksADay = Int where 1 <= it <= 999_999, "Enter a whole number from 1 to 999,999."

// How fast a lot gets through each stage. A dye bath takes a day, however many socks are in it.
// The knitting pace is one line's, and `lines` is none if there's no limit to them.
pub data Pace {
  knitting: SocksADay = 600,
  toe_closing: SocksADay = 1200,
  boarding: SocksADay = 2400,
  pairing: SocksADay = 2400,
  lines: Lines? = none,
}

pub fn Pace.days(self, stage: Stage, socks: Int) -> Int {
  match stage {
    :knitting => socks.ceil_div(@knitting)
    :toe_closing => socks.ceil_div(@toe_closing)
    :dyeing => 1
    :boarding => socks.ceil_div(@boarding)
    :pairing => socks.ceil_div(@pairing)
    :finished => 0
  }
}

// The day that work begins on the socks that a count leaves behind. The counted ones came first,
// and took their share of the days, though none after today.
pub fn Pace.start_of_rest(self, counted: Part, left: Int, today: Day) -> Day {
  claim if 0 <= left <= counted.socks.total() { min(counted.since, today) <= result <= today + 3 }

  days_used = @days(counted.stage, counted.socks.total()) - @days(counted.stage, left)
  min(workdays.plus(counted.since, days_used), workdays.next(today))
}

// Socks that a stage works on without a break, from the day `since`. A card may have to wait for a
// knitting line, so its own day won't do, and only a Lineup can tell what its job is.
pub data Job { socks: BySize, stage: Stage, since: Day }

pub data Schedule { pace: Pace, today: Day }

// A job that's overdue at its stage is expected to get through it today.
fn Schedule.last_day_at_stage(self, job: Job) -> Day {
  days = @pace.days(job.stage, job.socks.total())
  max(workdays.plus(job.since, days - 1), workdays.plus(@today, 0))
}

// The working days that a job still needs at its stage, counting today.
pub fn Schedule.days_left(self, job: Job) -> Int {
  claim result >= 1

  workdays.between(@today, @last_day_at_stage(job)) + 1
}

// The first day on which a job could go into a dye bath.
pub fn Schedule.ready_day(self, job: Job) -> Day {
  closing_days = @pace.days(:toe_closing, job.socks.total())
  match job.stage {
    :knitting => workdays.plus(@last_day_at_stage(job), closing_days + 1)
    :toe_closing => workdays.next(@last_day_at_stage(job))
    else => workdays.plus(@today, 0)
  }
}

// The working days that a job would wait for a bath. It's negative if the job would be late.
pub fn Schedule.days_to_spare(self, job: Job, bath_day: Day) -> Int {
  // A new lot catches a bath just if there's time to knit it and close its toes, from the day
  // that it gets a line.
  spec socks = job.socks.total()
  claim if job.stage == :knitting and job.since >= @today and socks > 0 {
    result
      == workdays.between(job.since, bath_day)
        - @pace.days(:knitting, socks)
        - @pace.days(:toe_closing, socks)
  }

  // Nobody is told that socks will catch a bath whose day has gone.
  claim if workdays.is_working(bath_day) and bath_day < @today { result < 0 }

  workdays.between(@ready_day(job), bath_day)
}

// The day that a job will pass pairing. If it's late for its bath, it's dyed as soon as it's
// ready.
pub fn Schedule.finish_day(self, job: Job, bath_day: Day) -> Day {
  boarding_days = @pace.days(:boarding, job.socks.total())
  pairing_days = @pace.days(:pairing, job.socks.total())
  match job.stage {
    :boarding => workdays.plus(@last_day_at_stage(job), pairing_days)
    :pairing => @last_day_at_stage(job)
    :finished => job.since
    else => workdays.plus(max(bath_day, @ready_day(job)), boarding_days + pairing_days)
  }
}

// The last day on which a dozen socks could be started, and still catch a bath.
pub fn Schedule.last_start(self, bath_day: Day) -> Day {
  workdays.plus(bath_day, -@pace.days(:knitting, dozen) - @pace.days(:toe_closing, dozen))
}

pub data Span { key stage: Stage, first: Day, days: Int }

// The days that a lot would spend at each stage, if it got a line on this day.
pub fn Schedule.route(self, socks: Int, starts_on: Day, bath_day: Day) -> List<Span> {
  var spans = List<Span>(), first = workdays.plus(starts_on, 0)
  for stage in stages.working {
    if stage == :dyeing { first = max(first, bath_day) }
    days = @pace.days(stage, socks)
    spans.push(Span { stage, first, days })
    first = workdays.plus(first, days)
  }

  spans
}
