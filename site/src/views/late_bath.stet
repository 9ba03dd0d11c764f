// A count or a correction may put a card's socks in the dyehouse after their bath's day.
import ../calendar
import ../questions { Question }
import ../rules/factory { Factory, PartId }
import ../rules/workdays { Day }
import ../state { Trial }
import ./words

// This is for a form that would leave the board as `after`.
pub view LateBathWarning(id: PartId, after: Factory) {
  if state.factory.bath_entered_late(after, id, calendar.today) is some(bath) {
    <p class="alert warning" role="status">{warning(bath)}</p>
  }
}

// The question to ask if the form didn't have that warning on the day that it was last seen.
pub fn question_since(seen_on: Day, id: PartId, trial: Trial) -> Question? {
  :allowed(after) = trial else return none
  bath = try state.factory.bath_entered_late(after, id, calendar.today)
  if state.factory.has_day_gone(bath, seen_on) { return none }
  Question {
    title: "Put {words.lot(id)} in the dyehouse?",
    detail: warning(bath),
    accept: "Put it in",
    holds: :any_day,
  }
}

fn warning(bath: Size) -> Text {
  due = words.day(state.factory.baths[bath].day)
  "{words.bath(bath)} was due {due}. If it has run without these socks, rebook them first."
}
