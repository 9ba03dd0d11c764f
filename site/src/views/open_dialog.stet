import ../dialogs
import ./count_dialog { CountDialog }

pub view OpenDialog() {
  open = dialogs.current else return

  match open {
    :count(card) => <CountDialog key={card.id} card={card}/>
  }
}
