import ./fixtures { medium, monday }

const on_monday = Schedule { pace: Pace {}, today: monday }

fn part_at(stage: Stage, socks: Int, since: Day = monday) -> Part {
  Part { socks: medium(socks), stage, since, bath: 0 }
}

test "a small lot that starts on Monday catches Wednesday's bath, but not Tuesday's" {
  part = part_at(:knitting, 600)
  expect [1, 2, 4, 7].map(days => on_monday.days_to_spare(part, monday + days)) == [-1, 0, 2, 3]
  expect on_monday.days_to_spare(part_at(:knitting, 601), monday + 2) == -1
}

test "no work is done at the weekend" {
  for (start, ready) in [(3, 7), (4, 8), (5, 9), (6, 9), (7, 9)] {
    schedule = Schedule { pace: Pace {}, today: monday + start }
    expect schedule.ready_day(part_at(:knitting, 12, since: monday + start)) == monday + ready
  }
}

test "the days that a lot has spent at its stage count, but it can't leave before today" {
  expect on_monday.ready_day(part_at(:knitting, 1800)) == monday + 7
  expect on_monday.ready_day(part_at(:knitting, 1800, since: monday - 3)) == monday + 4
  expect on_monday.ready_day(part_at(:knitting, 1800, since: monday - 30)) == monday + 3
  expect on_monday.ready_day(part_at(:toe_closing, 1800)) == monday + 2
}

test "a lot is finished after its bath, boarding and pairing" {
  finish_days = Stage.all.map(stage => on_monday.finish_day(part_at(stage, 2401), monday + 4))
  expect finish_days.map(day => day - monday) == [16, 10, 10, 3, 1, 0]
}

test "a route ends on the day that the lot is finished" (socks: SocksADay, wait: u8, start: u8) {
  schedule = Schedule { pace: Pace {}, today: monday + start }
  bath_day = workdays.plus(monday, wait)
  last = schedule.route(socks, bath_day)[4]
  part = part_at(:knitting, socks, since: schedule.today)
  expect workdays.plus(last.first, last.days - 1) == schedule.finish_day(part, bath_day)
}
