// The day that the page goes by, which follows the computer's date.
import locale
import ./rules/workdays { Day }

// This is a port so that a test can make the date jump, as it does after a sleep.
pub port Calendar {
  today() -> Day
}

pub data ComputerCalendar {}

pub ComputerCalendar is Calendar {
  fn today(self) -> Day {
    (locale.local_date(Clock.now()) else panic("the clock is beyond the calendar")).day_number()
  }
}

pub var today = Calendar.today()

// Sets `today` from the computer's date, and returns it. Timers stop while the computer sleeps, so
// any handler that goes by the day calls this first.
pub fn update_today() -> ignorable Day {
  day = Calendar.today()
  @today = day
  day
}

// A board on a factory wall is left open overnight.
task follow_the_calendar {
  loop {
    await race(() => sleep(1m), () => wait_for_use())
    update_today()
  }
}

// A new day can move things on the page, so this doesn't end as a press begins.
fn wait_for_use() {
  await race(
    () => Window.wait_for(["click", "keydown", "input", "wheel", "focus"]),
    () => {
      await Window.wait_for(["pointermove"])
      await sleep(250ms)
    },
  )
}
