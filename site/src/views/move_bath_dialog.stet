import widgets/dialog
import ../calendar
import ../dialogs
import ../rules/catch_up
import ../rules/changes { Change }
import ../rules/factory { Factory }
import ../rules/standing
import ../rules/workdays { Day }
import ../state
import ./day_field { DayField }
import ./dialog_parts { Buttons }
import ./form { Form }
import ./words

pub view MoveBathDialog(bath: Size) {
  var typed: Day? = state.factory.baths[bath].day

  live day = @typed else calendar.today
  live change = Change.move_bath(bath, @day)
  live trial = state.try_out(@change)

  title = "Move {words.bath(bath)}"

  <dialog.Dialog aria-label={title} on.close={dialogs.close()}>
    <Form on.submit={state.make(@change, "{words.bath(bath)} is now on {words.day(@day)}.")}>
      <header class="dialog-heading"><h2>{title}</h2></header>
      <DayField label="Day" day={edit @typed}/>
      if @typed is not none and @trial is :allowed(after) { <Warnings bath={bath} after={after}/> }
      <Buttons accept="Move it" problem={@trial.problem()}/>
    </Form>
  </dialog.Dialog>
}

view Warnings(bath: Size, after: Factory) {
  booked = state.factory.open_cards_on(bath)
  behind = booked.filter(card => standing.timing(after, state.lineup, card) is :behind(_))
  late = catch_up.made_late(state.factory, state.lineup, booked, after.baths[bath].day)

  if not behind.is_empty() {
    <p class="alert warning">"{words.lots(behind)} wouldn't be ready."</p>
  }
  if not late.is_empty() {
    <p class="alert warning">{words.makes_late(after, late)}</p>
  }
}
