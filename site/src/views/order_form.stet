// Where a planner enters a new order, or corrects one.
import text_search
import unicode
import widgets/combobox
import widgets/dialog
import ../dialogs
import ../rules/changes { Change }
import ../rules/factory { Order }
import ../rules/shades { Shade }
import ../rules/sizes { BySize }
import ../rules/spelling
import ../rules/workdays { Day }
import ../state
import ./day_field { DayField }
import ./dialog_parts { Buttons }
import ./form { Form }
import ./size_fields { SizeFields, Typed }
import ./sock { Sock }

pub fn blank_order(today: Day) -> Order {
  Order { customer: "", style: "", shade: :blue, pairs: BySize {}, due: workdays.plus(today, 15) }
}

// `id` is none for a new order.
pub view OrderForm(id: Size?, start: Order) {
  var customer = start.customer
  var style = start.style
  var shade = start.shade
  var due: Day? = start.due
  var pairs = Typed(start.pairs)

  // A form that's still being filled in isn't told off for its blanks.
  var was_sent = false

  live tidied = spelling.tidy(@style)
  live order = Order {
    ..start,
    customer: unicode.trim(@customer),
    style: spelling.choose(state.factory, @style, id),
    shade: @shade,
    pairs: @pairs.quantities(),
    due: @due else start.due,
  }

  live change: Change = if id is some(known) {
    :change_order(known, @order)
  } else {
    :add_order(@order)
  }

  live problem = state.try_out(@change).problem()

  fn save() {
    @was_sent = true
    if @problem is not none { return }
    colour = if id is not none and @shade != start.shade { ", now in {@shade.label}" } else { "" }
    state.make(@change, "Saved the order for {@order.customer}{colour}.")
  }

  title = if id is none { "New order" } else { "Edit order" }
  is_started = state.factory.lots.any(lot => lot.order == id)

  <dialog.AlertDialog aria-label={title} on.close={dialogs.close()}>
    <Form on.submit={save()}>
      <header class="dialog-heading"><Sock shade={@shade} height={46}/><h2>{title}</h2></header>
      <label>"Customer" <input maxlength="60" value={edit @customer}/></label>
      <label>
        "Style"
        <combobox.Combobox
          aria-label="Style"
          maxlength="60"
          readonly={is_started}
          text={@style}
          options={spelling.styles(state.factory)
            .filter(known => text_search.contains(known, @tidied))}
          no_options=""
          on.input={@style = value}
          on.pick={@style = value}
        >
          view row(known) { {known} }
        </combobox.Combobox>
        if is_started { <small>"Knitting has begun, so the style is fixed."</small> }
      </label>
      <label>
        "Colour"
        <select aria-label="Colour" value={edit @shade}>
          for choice in Shade.all { <option value={choice.name}>{choice.label}</option> }
        </select>
      </label>
      <SizeFields legend="Pairs ordered" typed={edit @pairs}/>
      <DayField label="Due" day={edit @due}/>
      <Buttons accept="Save order" problem={if @was_sent { @problem } else { none }}/>
    </Form>
  </dialog.AlertDialog>
}
