// The loss at each stage for each style, which is what the forecast goes by.
import fields
import extra/data_table
import ../rules/losses { Rate }
import ../rules/spelling
import ../rules/stages { Stage }
import ../state
import ./words

// A bar is full at a loss of an eighth.
const full_bar = losses.whole / 8

data Row { style: Text, survivors: Int }
pub Row is fields.Fields

pub view LossTable() {
  live rows = spelling.styles(state.factory).map(style => Row {
    style,
    survivors: losses.survival(state.factory, style, :usual).survivors(1000, :knitting),
  })

  live columns = [data_table.column("style", "Style")]
    + stages.working.map(stage => data_table.column(stage.name, stage.label, has_data: false))
    + [data_table.column("survivors", "Left from 1,000")]
  live table = data_table.table(@rows, row => row.style, @columns, default_sort: "survivors")

  <section>
    <header class="section-heading">
      <h2>"Where socks are lost"</h2>
      <p>{words.unsettled_counts}</p>
    </header>
    <div class="panel stack">
      <data_table.Table
        table={@table}
        label="Losses"
        empty="There are no styles until there's an order."
      >
        view cell(row, field) {
          if Stage.from_name(field) is some(stage) {
            <Loss
              rate={losses.rate(state.factory, stage, row.style)}
              sample={losses.sample(state.factory, stage, row.style)}
            />
          } else {
            <strong>{@table.cell_text(row, field)}</strong>
          }
        }
      </data_table.Table>
      if @table.page_count > 1 { <data_table.Footer table={@table}/> }
      <small>
        "A style goes by its own record once {losses.least_sample} of its socks have been counted at a stage. "
        "Until then it goes by all styles together, or if those are too few, by a loss of {words.percent(losses.assumed_loss)}."
      </small>
    </div>
  </section>
}

view Loss(rate: Rate, sample: losses.Sample) {
  <div class="loss" class.borrowed={rate.source != :style}>
    <strong>"{words.percent(rate.loss)} "</strong>
    <div class="meter"><div style.width="{min(100, 100 * rate.loss / full_bar)}%"></div></div>
    <small>
      match rate.source {
        :style => "{sample.rejected.with_commas()} of {sample.counted.with_commas()}"
        :factory => "all styles"
        :assumed => "assumed"
      }
    </small>
  </div>
}
