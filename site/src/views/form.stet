// A dialog's form can be left open until another day. It then goes by the new day, but it mustn't
// save anything that the planner hasn't seen. So a new form has to do these things:
// - Draw a `Form`, and work out its change in a live value, which follows the day.
// - Keep what the planner chose, even if its day has gone, and leave the rules to refuse it. For a
//   bath, `still_chosen` does that.
// - If it picks or warns of anything by the day, work that out for the day that `on.submit` gives
//   as well. If today's answer is new, pass `state.make` a question about it.
import ../calendar
import ../rules/workdays { Day }
import ../state

// `on.submit` runs once the page's day is up to date. Its value is the day that the planner last
// saw the form, which is when it was opened or last had something entered in it.
pub view Form(children: view(), on.submit: Day) {
  var seen_on = calendar.today

  fn submit() {
    calendar.update_today()
    on.submit(@seen_on)
  }

  <form on.input={@seen_on = calendar.update_today()} on.submit={submit()}>children()</form>
}

// The bath that was picked, unless another tab has since taken it off the offered ones by running
// or emptying it.
pub fn still_chosen(picked: Size?, offered: [Size]) -> Size? {
  bath = try picked
  if offered.has(bath) or state.factory.has_day_gone(bath, calendar.today) { bath } else { none }
}
