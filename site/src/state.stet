// The factory, which is saved in the browser, and today's date.
import locale
import storage
import ./rules/sample
import ./rules/workdays { Day }

pub var today = current_day()

live store = storage.slot("factory", sample.build(@today), area: :unsent)

pub live factory = @store.value

fn current_day() -> Day {
  (locale.local_date(Clock.now()) else panic("the clock is beyond the calendar")).day_number()
}

// A board on a factory wall is left open overnight.
task follow_the_calendar {
  loop {
    await sleep(1m)
    @today = current_day()
  }
}
