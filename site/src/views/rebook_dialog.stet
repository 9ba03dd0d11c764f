// Where a planner finds another dye bath for socks that have yet to be dyed.
import widgets/dialog
import ../calendar
import ../dialogs
import ../rules/changes { Change }
import ../rules/factory { Booking, Card }
import ../rules/workdays { Day }
import ../state
import ./day_field { DayField }
import ./dialog_parts { Buttons, Heading }
import ./form { Form }
import ./words

pub view RebookDialog(card: Card) {
  // This is none for a new bath.
  var picked = other_baths(card)
    .first_where(bath => state.lineup.days_to_spare(card, state.factory.baths[bath].day) >= 0)
  var new_day: Day? = state.lineup.ready_day(card)

  live chosen = form.still_chosen(@picked, other_baths(card))
  live day = if @chosen is some(bath) {
    state.factory.baths[bath].day
  } else {
    @new_day else calendar.today
  }

  live booking: Booking = if @chosen is some(bath) { :join(bath) } else { :new_bath(@day) }
  live change = Change.rebook(card.id, @booking)
  live problem = state.try_out(@change).problem()

  title = "Another bath for {words.lot(card.id)}"

  <dialog.Dialog aria-label={title} on.close={dialogs.close()}>
    <Form on.submit={state.make(@change, "{words.lot(card.id)} is booked for {words.day(@day)}.")}>
      <Heading title={title} order={state.factory.orders[card.order]} is_dyed={false}/>
      <fieldset class="choices" aria-label="Dye bath">
        for bath in other_baths(card) {
          <label class="choice">
            <input type="radio" name="bath" checked={@chosen == bath} on.change={@picked = bath}/>
            "Join {words.bath(bath)} on {words.day(state.factory.baths[bath].day)}"
          </label>
        }
        <label class="choice">
          <input type="radio" name="bath" checked={@chosen is none} on.change={@picked = none}/>
          "Book a new bath"
        </label>
      </fieldset>
      if @chosen is none { <DayField label="Day" day={edit @new_day}/> }
      if @problem is none { <Outcome card={card} day={@day}/> }
      <Buttons accept="Book it" problem={@problem}/>
    </Form>
  </dialog.Dialog>
}

view Outcome(card: Card, day: Day) {
  spare = state.lineup.days_to_spare(card, day)
  finish = state.lineup.finish_day(card, day)
  is_late = finish > state.factory.orders[card.order].due

  <p class="alert outcome" class.warning={spare < 0 or is_late} role="status">
    if spare < 0 {
      "The lot would miss that bath by {words.days(-spare)}."
    } else {
      "The lot would be finished on {words.day(finish)}, "
      if is_late { "after the due date." } else { "in time." }
    }
  </p>
}

fn other_baths(card: Card) -> List<Size> {
  shade = state.factory.orders[card.order].shade
  state.factory.open_baths()
    .filter(bath => bath != card.part.bath and state.factory.baths[bath].shade == shade)
    .filter(bath => not state.factory.has_day_gone(bath, calendar.today))
}
