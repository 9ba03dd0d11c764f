// The board itself, with a column for each stage.
import ../rules/stages { Stage }
import ../state
import ./lot_card { LotCard }
import ./words

pub view Floor() {
  live cards = state.factory.cards()
  live columns = Stage.all.map(stage => @cards.filter(card => card.part.stage == stage))

  <section>
    <header class="section-heading">
      <h2>"Factory floor"</h2>
    </header>
    <div class="stages">
      for index, stage in Stage.all key stage {
        <section class="stage" data-stage={stage}>
          <header>
            <h3>{stage.label}</h3>
            <small class="total">
              {words.socks(@columns[index].sum(card => card.part.socks.total()))}
            </small>
            <small lang="pt">{stage.portuguese}</small>
          </header>
          for card in @columns[index] { <LotCard card={card}/> }
        </section>
      }
    </div>
  </section>
}
