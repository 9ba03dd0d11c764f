// The board itself, with a column for each stage.
import unicode
import extra/sortable
import widgets/toasts
import ../calendar
import ../dialogs
import ../questions { Question }
import ../rules/changes { Change }
import ../rules/factory { PartId }
import ../rules/stages { Stage }
import ../rules/standing
import ../state
import ./lot_card { LotCard }
import ./words

pub view Floor() {
  live cards = state.factory.cards()
  live columns = Stage.all.map(stage => if stage == :knitting {
    state.factory.queued()
  } else {
    @cards.filter(card => card.part.stage == stage)
  })

  live board =
    sortable.board(@columns, card => card.id, card => words.lot(card.id), on.move: drop(value))

  <section>
    <header class="section-heading">
      <h2>"Factory floor"</h2>
      <p>
        "Drag a lot to its next stage, and count what came through. "
        "Drag it up or down in Knitting to change its turn."
      </p>
    </header>
    <div class="stages">
      for index, stage in Stage.all key stage {
        socks = @columns[index].sum(card => card.part.socks.total())
        <section class="stage" data-stage={stage}>
          <header>
            <h3>{stage.label}</h3>
            <small class="total">{words.socks(socks)}</small>
            <small lang="pt">{stage.portuguese}</small>
            if stage == :knitting and state.factory.pace.lines is some(lines) {
              <small class="lines">
                "{state.lineup.busy_lines} of {lines.with_noun("line", "lines")} busy"
              </small>
            }
          </header>
          <sortable.Column board={@board} index={index} label={stage.label} class="lots">
            view row(card) { <LotCard card={card}/> }
          </sortable.Column>
        </section>
      }
    </div>
  </section>
}

// A drop never moves socks by itself. They move when their count is saved.
fn drop(move: sortable.Move<PartId>) {
  card = state.factory.cards().first_where(it => it.id == move.id) else return
  steps = move.to.list - Int(card.part.stage)
  if steps == 1 {
    lot_card.move_onward(card)
  } else if steps == 0 and card.part.stage == :knitting {
    change_turn(move)
  } else if steps == 0 {
    toasts.show("Lots stay in the order that they were started.")
  } else if steps < 0 {
    toasts.show("Lots only move onward.")
  } else if card.part.stage.next() is some(next) {
    toasts.show("{words.lot(card.id)} has to go to {unicode.lower(next.label)} first.")
  }
}

fn change_turn(move: sortable.Move<PartId>) {
  if move.to == move.from { return }

  today = calendar.update_today()
  change = Change.move_card(move.id.lot, move.before?.lot)
  news = "{words.lot(move.id)} is now number {move.to.index + 1} in the queue."
  late = match state.try_out(change) {
    :allowed(after) => standing.delays(state.factory, after, today)
    :refused(_) => []
  }

  if late.is_empty() { return state.make(change, news) }
  state.make(change, news, question: Question {
    title: "Move {words.lot(move.id)} in the queue?",
    detail: words.delays(late),
    accept: "Move it",
    holds: :today_only,
  })
}
