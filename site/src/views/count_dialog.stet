// Where a planner enters the good and rejected socks of a lot that's leaving its stage.
import unicode
import widgets/dialog
import ../calendar
import ../dialogs
import ../rules/factory { Card, Factory }
import ../rules/lineup { Lineup }
import ../rules/lots { Tally }
import ../rules/sizes { BySize, Quantity, SockSize }
import ../rules/standing { Standing }
import ../rules/workdays { Day }
import ../state
import ./dialog_parts { Buttons, Heading }
import ./form { Form }
import ./late_bath { LateBathWarning }
import ./words

// What has been typed for one size. A blank is no socks.
data Entry { key size: SockSize, good: Quantity?, rejected: Quantity? = none }

pub view CountDialog(card: Card) {
  var entries = SockSize.all.map(size => Entry { size, good: card.part.socks.at(size) })

  live tally = Tally {
    good: BySize.from(size => @entries[Int(size)].good else 0),
    rejected: BySize.from(size => @entries[Int(size)].rejected else 0),
  }

  live trial = state.try_out(:count(card.id, @tally))

  fn save(seen_on: Day) {
    (good, rejected) = (@tally.good.total().with_commas(), @tally.rejected.total().with_commas())
    news = "{words.lot(card.id)}: {good} good, {rejected} rejected."
    question = late_bath.question_since(seen_on, card.id, @trial)
    state.make(:count(card.id, @tally), news, question: question)
  }

  title = "Count {words.lot(card.id)} out of {unicode.lower(card.part.stage.label)}"
  next = card.part.stage.next() else return
  accept = if @tally.good.total() == 0 {
    "Save count"
  } else {
    "Move to {unicode.lower(next.label)}"
  }

  <dialog.AlertDialog aria-label={title} on.close={dialogs.close()}>
    <Form on.submit={save(value)}>
      <Heading
        title={title}
        order={state.factory.orders[card.order]}
        is_dyed={next.is_after_dyeing()}
      />
      <div class="entries">
        for heading in ["Size", "Socks", "Rejected", "Good", "Stay here"] {
          <small>{heading}</small>
        }
        for index, size in SockSize.all key size {
          if card.part.socks.at(size) == 0 { continue }
          <SizeEntry size={size} socks={card.part.socks.at(size)} entry={edit @entries[index]}/>
        }
      </div>
      <small>
        "Lower a good count to leave socks behind. They get a card of their own. "
        "A count is taken to be entered in the morning, so the next stage starts today."
      </small>
      if @trial is :allowed(after) { <Consequences card={card} after={after}/> }
      <Buttons accept={accept} problem={@trial.problem()}/>
    </Form>
  </dialog.AlertDialog>
}

view SizeEntry(size: SockSize, socks: Quantity, edit entry: Entry) {
  // The good count is whatever wasn't rejected, until the planner types one.
  var has_typed_good = false

  live staying = socks - (@entry.good else 0) - (@entry.rejected else 0)

  <strong>{size.label}</strong>
  <span>{socks.with_commas()}</span>
  <input
    aria-label="Rejected in {size.label}"
    inputmode="numeric"
    placeholder="0"
    value={edit @entry.rejected}
    on.input={if not @has_typed_good { @entry.good = max(0, socks - (@entry.rejected else 0)) }}
  />
  <input
    aria-label="Good in {size.label}"
    inputmode="numeric"
    placeholder="0"
    value={edit @entry.good}
    on.input={@has_typed_good = true}
  />
  <span class="staying" class.danger={@staying < 0}>
    if @staying < 0 { "{(-@staying).with_commas()} too many" } else { {@staying.with_commas()} }
  </span>
}

view Consequences(card: Card, after: Factory) {
  missing = Standing(after, card.order, :usual, Lineup(after, calendar.today)).missing_pairs()
  bath = card.part.bath

  <LateBathWarning id={card.id} after={after}/>
  if after.has_run(bath) and not state.factory.has_run(bath) {
    stranded =
      after.cards().filter(other => other.part.bath == bath and after.has_missed_bath(other.part))
    <p class="alert bath-warning" class.warning={not stranded.is_empty()}>
      "This marks {words.bath(bath)} as run, so no more socks can join it."
      if not stranded.is_empty() { " {words.lots(stranded)} will need another bath." }
    </p>
  }
  <p class="alert outcome" class.warning={missing > 0} class.success={missing == 0} role="status">
    "With usual losses from here on, the order will be "
    if missing > 0 { "{words.pairs(missing)} short." } else { "covered." }
  </p>
}
