// Where a planner mends the numbers of a lot's last count.
import unicode
import widgets/dialog
import ../dialogs
import ../rules/changes { Change }
import ../rules/factory { PartId }
import ../rules/lots { Count }
import ../rules/sizes { SockSize }
import ../rules/workdays { Day }
import ../state
import ./dialog_parts { Buttons, Heading }
import ./form { Form }
import ./late_bath { LateBathWarning }
import ./size_fields { SizeFields, Typed }
import ./words

pub view CorrectDialog(number: Int, count: Count) {
  var typed = Typed(count.tally.rejected)

  live rejected = @typed.quantities()
  live change = Change.correct(number, @rejected)
  live trial = state.try_out(@change)
  live id = PartId { lot: number, part: count.part }

  fn save(seen_on: Day) {
    question = late_bath.question_since(seen_on, @id, @trial)
    state.make(@change, "Corrected the count of {words.lot(@id)}.", question: question)
  }

  lot = state.factory.lot(number) else return
  part = lot.parts.get(count.part) else return
  card = words.lot(@id)
  title = "Correct the count of {card} out of {unicode.lower(count.before.stage.label)}"

  <dialog.AlertDialog aria-label={title} on.close={dialogs.close()}>
    <Form on.submit={save(value)}>
      <Heading
        title={title}
        order={state.factory.orders[lot.order]}
        is_dyed={state.factory.is_dyed(part)}
      />
      <SizeFields
        legend="Rejected"
        typed={edit @typed}
        hints={SockSize.all.map(size => hint(count.tally.counted(size), @rejected.at(size)))}
      />
      <small>
        "The rest of the socks that were counted are good. "
        "The count stays on {words.day(count.day)}, and any socks that it left behind stay as they are."
      </small>
      if @trial is :allowed(after) { <LateBathWarning id={@id} after={after}/> }
      <Buttons accept="Save correction" problem={@trial.problem()}/>
    </Form>
  </dialog.AlertDialog>
}

fn hint(counted: Int, rejected: Int) -> Text {
  if rejected > counted or counted == 0 { return "{counted.with_commas()} counted" }
  "{(counted - rejected).with_commas()} good of {counted.with_commas()}"
}
