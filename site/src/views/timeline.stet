// Draws a new lot's wait and its days at each stage, against the shared bath and the due date.
import ../rules/schedule { Span }
import ../rules/stages { Stage }
import ../rules/workdays { Day }
import ./words

const most_labels = 10

// The working days that are drawn, and the days to mark among them.
pub data Scale { first: Day, days: Int, shared_bath: Day?, due: Day }

pub fn Scale.new(today: Day, last_finish: Day, shared_bath: Day?, due: Day) -> Scale {
  // A due date that's far off is left out, or it would squeeze the rest into a corner.
  last = if last_finish < due <= last_finish + 7 { due } else { last_finish }
  Scale {
    first: workdays.plus(today, 0),
    days: workdays.between(today, last + 1),
    shared_bath,
    due,
  }
}

fn Scale.width(self, days: Int) -> F64 { 100.0 * F64(days) / F64(@days) }

fn Scale.left(self, day: Day) -> F64 { @width(workdays.between(@first, day)) }

pub view Axis(scale: Scale) {
  step = scale.days.ceil_div(most_labels)

  <div class="axis" aria-hidden="true">
    for label in 0..scale.days / step {
      day = workdays.plus(scale.first, label * step)
      <small style.left="{scale.left(day)}%" style.width="{scale.width(1)}%">
        {words.formatted(day, "%a")}<strong>{words.formatted(day, "%-d")}</strong>
        if not words.is_this_year(day) { <span class="year">{words.formatted(day, "%Y")}</span> }
      </small>
    }
  </div>
}

pub view Track(scale: Scale, route: [Span]) {
  days_waiting = workdays.between(scale.first, route[0].first)
  wait = if days_waiting > 0 { "Waiting {words.days(days_waiting)} for a line, " } else { "" }
  summary = wait + route.map(span => "{span.stage.label} {words.day(span.first)}").join(", ")
  deadline = scale.left(scale.due + 1)

  <div class="track" role="img" aria-label={summary}>
    if scale.shared_bath is some(day) and day >= scale.first {
      <div
        class="shared-bath"
        style.left="{scale.left(day)}%"
        style.width="{scale.width(1)}%"
      ></div>
    }
    if days_waiting > 0 {
      <div
        class="span"
        data-step="waiting"
        style.left="0%"
        style.width="{scale.width(days_waiting)}%"
      >
        <span>"Wait"</span>
      </div>
    }
    for span in route {
      <div
        class="span"
        data-step={span.stage}
        style.left="{scale.left(span.first)}%"
        style.width="{scale.width(span.days)}%"
      >
        <span>{short_label(span.stage)}</span>
      </div>
    }
    if 0.0 <= deadline <= 100.0 { <div class="deadline" style.left="{deadline}%"></div> }
  </div>
}

pub view Key(scale: Scale) {
  <small class="key">
    if scale.shared_bath is some(day) {
      <span><i class="shared-bath"></i>"Shared bath, {words.day(day)}"</span>
    }
    <span><i class="deadline"></i>"Due {words.day(scale.due)}"</span>
  </small>
}

table short_label(stage: Stage) -> Str {
  :knitting             => "Knit"
  :toe_closing          => "Toes"
  :dyeing               => "Dye"
  :boarding             => "Board"
  :pairing or :finished => "Pair"
}
