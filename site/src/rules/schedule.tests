import ./factory { Factory, PartId }
import ./fixtures { advance, medium, monday, order_of }
import ./lots { Tally }

const on_monday = Schedule { pace: Pace {}, today: monday }

fn job_at(stage: Stage, socks: Int, since: Day = monday) -> Job {
  Job { socks: medium(socks), stage, since }
}

test "a small lot that starts on Monday catches Wednesday's bath, but not Tuesday's" {
  job = job_at(:knitting, 600)
  expect [1, 2, 4, 7].map(days => on_monday.days_to_spare(job, monday + days)) == [-1, 0, 2, 3]
  expect on_monday.days_to_spare(job_at(:knitting, 601), monday + 2) == -1
}

test "no work is done at the weekend" {
  for (start, ready) in [(3, 7), (4, 8), (5, 9), (6, 9), (7, 9)] {
    schedule = Schedule { pace: Pace {}, today: monday + start }
    expect schedule.ready_day(job_at(:knitting, 12, since: monday + start)) == monday + ready
  }
}

test "the days that a lot has spent at its stage count, but it can't leave before today" {
  expect on_monday.ready_day(job_at(:knitting, 1800)) == monday + 7
  expect on_monday.ready_day(job_at(:knitting, 1800, since: monday - 3)) == monday + 4
  expect on_monday.ready_day(job_at(:knitting, 1800, since: monday - 30)) == monday + 3
  expect on_monday.ready_day(job_at(:toe_closing, 1800)) == monday + 2
}

test "if socks are counted out ahead of the pace, the rest don't wait for the days that were saved" {
  counted = Part { socks: medium(3000), stage: :knitting, since: monday, bath: 0 }
  expect Pace {}.start_of_rest(counted, 600, monday) == monday + 1
}

test "a lot is finished after its bath, boarding and pairing" {
  finish_days = Stage.all.map(stage => on_monday.finish_day(job_at(stage, 2401), monday + 4))
  expect finish_days.map(day => day - monday) == [16, 10, 10, 3, 1, 0]
}

test "a route ends on the day that the lot is finished" (socks: SocksADay, wait: u8, start: u8) {
  schedule = Schedule { pace: Pace {}, today: monday + start }
  bath_day = workdays.plus(monday, wait)
  last = schedule.route(socks, schedule.today, bath_day)[4]
  job = job_at(:knitting, socks, since: schedule.today)
  expect workdays.plus(last.first, last.days - 1) == schedule.finish_day(job, bath_day)
}

type Daily = Int where 50 <= it <= 900
type Knitted = Int where 1 <= it <= 5000
type Percent = Int where 0 <= it <= 100

// The stage works at exactly its pace. Each day, some of what it has got through is counted out.
test "however a lot is counted, its last socks are expected when the stage gets through them" (
  knitted: Knitted,
  daily: Daily,
  counts: List<Percent>,
) {
  var factory = Factory()
  factory.pace = Pace { knitting: daily, toe_closing: daily, boarding: daily, pairing: daily }
  factory.add_order(order_of(medium(1)))
  factory.start_lot(0, medium(knitted), :new_bath(monday), monday)
  advance(edit factory, 101, List.filled(each(0, 1, 3, 4), 0))

  last_day = workdays.plus(monday, (knitted - 1) / daily)
  var today = monday, done = 0, part = 0
  for percent in counts {
    if today == last_day { break }
    done += daily
    counted = done * percent / 100
    if counted > 0 {
      tally = Tally { good: medium(counted - counted / 9), rejected: medium(counted / 9) }
      factory.count(PartId { lot: 101, part }, tally, today)
      done -= counted
      part += 1
    }

    schedule = Schedule { pace: factory.pace, today }
    Part { socks, stage, since, .. } = factory.lots[0].parts[part]
    expect schedule.last_day_at_stage(Job { socks, stage, since }) == last_day
    today = workdays.next(today)
  }
}
