import ../calendar
import ../dialogs
import ../state
import ./correct_dialog { CorrectDialog }
import ./count_dialog { CountDialog }
import ./lot_dialog { LotDialog }
import ./move_bath_dialog { MoveBathDialog }
import ./order_dialog { OrderDialog }
import ./order_form { OrderForm }
import ./plan_dialog { PlanDialog }
import ./rebook_dialog { RebookDialog }
import ./toolbar { RestoreDialog }

pub view OpenDialog() {
  open = dialogs.current else return

  match open {
    :count(card) => <CountDialog key={card.id} card={card}/>
    :correct(number, count) => <CorrectDialog key={number} number={number} count={count}/>
    :lot(number) => <LotDialog number={number}/>
    :rebook(card) => <RebookDialog key={card.id} card={card}/>
    :move_bath(bath) => <MoveBathDialog key={bath} bath={bath}/>
    :restore => <RestoreDialog/>
    :plan(standing) => <PlanDialog key={standing.id} standing={standing}/>
    :order(standing) => <OrderDialog standing={standing}/>
    :edit_order(standing) => <OrderForm key={standing.id} id={standing.id} start={standing.order}/>
    :new_order => <OrderForm key="new" id={none} start={order_form.blank_order(calendar.today)}/>
  }
}
