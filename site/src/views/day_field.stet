// A date field's value is a Date, where the rules count days.
import time
import ../rules/workdays { Day }

pub view DayField(label: Str, edit day: Day?) {
  var date = date_of(@day)

  <label>
    {label}
    <input type="date" required value={edit @date} on.input={@day = @date?.day_number()}/>
  </label>
}

fn date_of(day: Day?) -> time.Date? { time.Date.from_day_number(try time.DayNumber.of(try day)) }
