import ../dialogs
import ./count_dialog { CountDialog }
import ./plan_dialog { PlanDialog }

pub view OpenDialog() {
  open = dialogs.current else return

  match open {
    :count(card) => <CountDialog key={card.id} card={card}/>
    :plan(standing) => <PlanDialog key={standing.id} standing={standing}/>
  }
}
