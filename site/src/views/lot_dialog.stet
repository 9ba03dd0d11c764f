// Where every sock of a lot has gone, and the counts that say so.
import fields
import unicode
import extra/data_table
import widgets/dialog
import ../dialogs
import ../questions { Question }
import ../rules/factory { PartId }
import ../rules/lots { Count, Lot }
import ../rules/refusals
import ../rules/sizes { BySize, SockSize }
import ../state
import ./dialog_parts { Heading }
import ./words

data SizeRow { size: Text, good: Int, rejected: Int, unfinished: Int, knitted: Int }
pub SizeRow is fields.Fields

data CountRow { number: Int, day: Text, card: Text, stage: Text, good: Text, rejected: Text }
pub CountRow is fields.Fields

pub view LotDialog(number: Int) {
  lot = state.factory.lot(number) else return
  is_dyed = lot.parts.any(part => state.factory.is_dyed(part))
  problem = if lot.counts.is_empty() { none } else { state.try_out(:take_back(number)).problem() }

  <dialog.Dialog class="roomy" aria-label="History of lot {number}" on.close={dialogs.close()}>
    <div class="stack" tabindex="-1" autofocus>
      <Heading title="Lot {number}" order={state.factory.orders[lot.order]} is_dyed={is_dyed}/>
      <h3>"Socks"</h3>
      <SizeTable lot={lot}/>
      <h3>"Counts"</h3>
      <CountTable lot={lot}/>
      if problem is some(message) { <p class="alert warning">{message}</p> }
      <footer class="row">
        if lot.counts.last() is some(last) {
          <button on.click={dialogs.open(:correct(number, last))}>"Correct the last count"</button>
          <button disabled={problem is not none} on.click={take_back(lot, last)}>
            "Take back the last count"
          </button>
        } else {
          <button on.click={remove(number)}>"Remove this lot"</button>
        }
        <button class="primary end" on.click={dialogs.close()}>"Done"</button>
      </footer>
    </div>
  </dialog.Dialog>
}

view SizeTable(lot: Lot) {
  live rows = SockSize.all.map(size => SizeRow {
    size: size.label,
    good: lot.good(size),
    rejected: lot.rejected(size),
    unfinished: lot.unfinished(size),
    knitted: lot.knitted.at(size),
  })

  live table = data_table.table(@rows, row => row.size, [
    data_table.column("size", "Size", sortable: false),
    data_table.column("good", "Good", sortable: false),
    data_table.column("rejected", "+ Rejected", sortable: false),
    data_table.column("unfinished", "+ Unfinished", sortable: false),
    data_table.column("knitted", "= Knitted", sortable: false),
  ])

  <data_table.Table table={@table} label="Socks by size"/>
}

view CountTable(lot: Lot) {
  live table = data_table.table(count_rows(lot), row => "{row.number}", [
    data_table.column("stage", "Out of", sortable: false),
    data_table.column("day", "Day", sortable: false),
    data_table.column("card", "Card", sortable: false),
    data_table.column("good", "Good, by size", sortable: false, numeric: true),
    data_table.column("rejected", "Rejected", sortable: false, numeric: true),
  ])

  <data_table.Table table={@table} label="Counts" empty="This lot has yet to be counted."/>
  if @table.page_count > 1 { <data_table.Footer table={@table}/> }
}

fn count_rows(lot: Lot) -> List<CountRow> {
  List.filled_by(lot.counts.size, number => {
    count = lot.counts[number]
    CountRow {
      number,
      day: words.day(count.day),
      card: words.lot(PartId { lot: lot.number, part: count.part }),
      stage: count.before.stage.label,
      good: listed(count.tally.good),
      rejected: listed(count.tally.rejected),
    }
  })
}

fn listed(socks: BySize) -> Text {
  SockSize.all.map(size => socks.at(size).with_commas()).join(" · ")
}

fn take_back(lot: Lot, last: Count) {
  var detail = "Only do this if the count never happened."
  detail += " Its socks go back to {unicode.lower(last.before.stage.label)}, to be counted again."
  bath = last.before.bath
  if state.try_out(:take_back(lot.number)) is :allowed(after)
      and state.factory.has_run(bath)
      and not after.has_run(bath) {
    detail += " {words.bath(bath)} will count as not yet run."
    detail += " If it did run, count them again before other socks can join it."
  }

  detail += " {refusals.or_correct_it}"
  question = Question {
    title: "Take back the last count?",
    detail,
    accept: "Take it back",
    holds: :any_day,
  }

  state.make(:take_back(lot.number), "Took back a count of lot {lot.number}.", question: question)
}

fn remove(number: Int) {
  detail = "Only do this if its socks were never knitted."
  question = Question {
    title: "Remove lot {number}?",
    detail,
    accept: "Remove it",
    holds: :any_day,
  }

  state.make(:remove_lot(number), "Removed lot {number}.", question: question)
}
