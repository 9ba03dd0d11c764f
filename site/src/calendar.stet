// The computer's date. It's a port so that a test can make it jump, as it does after a sleep.
import locale
import ./rules/workdays { Day }

pub port Calendar {
  today() -> Day
}

pub data ComputerCalendar {}

pub ComputerCalendar is Calendar {
  fn today(self) -> Day {
    (locale.local_date(Clock.now()) else panic("the clock is beyond the calendar")).day_number()
  }
}
