// Saved text that couldn't be read as a board. It shares the browser's storage with the board, and
// the store won't save over it without room for a second copy.
import ./rules/factory { Factory }

pub const board_key = "factory"

// Once a board has been saved over such a text, it's kept here. Later ones add ".2", ".3" and so
// on.
pub const kept_key = "factory.unread"

pub data Unread { key: Text, text: Text }

pub fn kept() -> List<Unread> {
  Storage.keys(:unsent).filter(key => key.starts_with(kept_key)).filter_map(key => at(key))
}

// The text that's still in the board's place, unless another tab has saved a board there.
pub fn in_place() -> Unread? {
  found = try at(board_key)
  if Factory.from_saved(found.text) is none { found } else { none }
}

fn at(key: Str) -> Unread? { Unread { key, text: try Storage.get(:unsent, key) } }

// Saves this board in that text's place, if there's room to keep the text beside it.
pub fn set_aside(board: Str) -> Bool {
  found = in_place() else return false

  // A save that failed may have left a copy.
  for other in kept() {
    if other.text == found.text { _ = Storage.set(:unsent, other.key, none) }
  }

  if not has_room_for(board.utf16_size()) { return false }
  _ = Storage.set(:unsent, board_key, board)
  found.keep_if_it_fits()
  true
}

// Whether this board would fit in place of all that's saved. Keys take room too, so a board that's
// within a thousand characters is given the benefit of the doubt.
pub fn fits_alone(board: Str) -> Bool {
  saved = (Storage.get(:unsent, board_key) else "").utf16_size()
  needed = board.utf16_size() - saved - kept().sum(it => it.text.utf16_size()) - 1000
  needed <= 0 or has_room_for(needed)
}

// One that's in the board's place is overwritten with this board.
pub fn delete(texts: [Unread], board: Str) {
  for it in texts {
    _ = Storage.set(:unsent, it.key, if it.key == board_key { board } else { none })
  }
}

pub fn Unread.put_back(self) { _ = Storage.set(:unsent, @key, @text) }

pub fn Unread.keep_if_it_fits(self) {
  var key: Text = kept_key, number = 1
  while Storage.get(:unsent, key) is not none {
    number += 1
    key = "{kept_key}.{number}"
  }

  _ = Storage.set(:unsent, key, @text)
}

// A browser only tells by refusing.
fn has_room_for(characters: Size) -> Bool {
  fits = Storage.set(:unsent, "factory.room-to-spare", " ".repeat(characters))
  _ = Storage.set(:unsent, "factory.room-to-spare", none)
  fits
}
