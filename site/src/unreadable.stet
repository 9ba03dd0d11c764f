// Rescues a saved board that can't be read. Its text is kept for the planner to download, but it
// shares the browser's storage with the board, so it can be what makes a save fail.
import json
import storage
import widgets/dialog
import ./questions { Question }
import ./rules/factory { Factory }
import ./state { board_key }

// The store copies such a text to this key as it saves over it. Later ones add ".2", ".3" and so
// on.
const kept_key = "factory.unread"

pub data UnreadableBoard { key: Text, text: Text }

// A view can't look in the storage, so this slot tells the menu whether that key has any text,
// whichever tab put it there. Nothing is saved through it.
live is_any_kept = storage.slot(kept_key, false, from_text: is_there, area: :unsent)

fn is_there(_text: Str) -> Bool? { true }

pub live can_download = state.save_status is :unreadable(_) or @is_any_kept.value

pub fn boards() -> List<UnreadableBoard> {
  var found = kept()
  if state.save_status is :unreadable(_) and in_place() is some(latest) { found.push(latest) }
  found
}

// This is asked before a change that has no question of its own.
pub fn save_over_question(has_failed: Bool) -> Question {
  detail = if has_failed {
    "This board has yet to be saved."
  } else {
    "This change is to the sample."
  }

  Question { title: "Save over your board?", detail, accept: "Save over it", holds: :today_only }
}

// After a save has failed, tries it again if an unreadable board was in the way. First that's moved
// aside, and if there's still no room, the planner is asked whether it may be deleted.
pub fn make_room() {
  if state.save_status is :unreadable(_) { move_aside() }

  in_the_way = boards()
  if state.save_status == :saved or in_the_way.is_empty() or not board_fits_alone() { return }

  // Another tab may change them while the question is open.
  if await may_delete() and boards() == in_the_way { delete_and_save(in_the_way) }
}

// The store won't save over the text without room for two copies of it. This only needs room for
// one, beside the board.
fn move_aside() {
  found = in_place() else return

  // A save that failed may have left a copy.
  for other in kept() {
    if other.text == found.text { _ = Storage.set(:unsent, other.key, none) }
  }

  board = json.encode(state.factory)
  if not has_room_for(board.utf16_size()) { return }
  _ = Storage.set(:unsent, board_key, board)
  keep_if_it_fits(found.text)
  state.overwrite_saved()
}

// Whether the board would fit in place of all that's saved. Keys take room too, so a board that's
// within a thousand characters is given the benefit of the doubt.
fn board_fits_alone() -> Bool {
  saved = (Storage.get(:unsent, board_key) else "").utf16_size()
  freed = saved + kept().sum(it => it.text.utf16_size())
  needed = json.encode(state.factory).utf16_size() - freed - 1000
  needed <= 0 or has_room_for(needed)
}

fn may_delete() -> Bool {
  await dialog.confirm(
    "Delete the unreadable board?",
    detail: "There's no room to save this board beside the one that couldn't be read. "
      + "To keep a copy, cancel and choose “Download the unreadable board” in the ⋯ menu. "
      + "You'll be asked again at your next change.",
    accept: "Delete it",
    is_destructive: true,
  )
}

fn delete_and_save(doomed: [UnreadableBoard]) {
  board = json.encode(state.factory)
  for it in doomed {
    _ = Storage.set(:unsent, it.key, if it.key == board_key { board } else { none })
  }

  // A plain retry would take the board that was just written for another tab's work.
  if doomed.any(it => it.key == board_key) { state.overwrite_saved() } else { state.retry_save() }

  // Any that turn out not to be in the way are kept after all, and so is each if that didn't help.
  for it in doomed {
    if state.save_status == :saved {
      keep_if_it_fits(it.text)
    } else {
      _ = Storage.set(:unsent, it.key, it.text)
    }
  }
}

// The text that's still in the board's place, unless another tab has saved a board there.
fn in_place() -> UnreadableBoard? {
  found = try stored_at(board_key)
  if Factory.from_saved(found.text) is none { found } else { none }
}

// Those that have been saved over.
fn kept() -> List<UnreadableBoard> {
  Storage.keys(:unsent).filter(key => key.starts_with(kept_key)).filter_map(key => stored_at(key))
}

fn stored_at(key: Str) -> UnreadableBoard? {
  UnreadableBoard { key, text: try Storage.get(:unsent, key) }
}

fn keep_if_it_fits(text: Str) {
  var key: Text = kept_key, number = 1
  while Storage.get(:unsent, key) is not none {
    number += 1
    key = "{kept_key}.{number}"
  }

  _ = Storage.set(:unsent, key, text)
}

// A browser only tells by refusing.
fn has_room_for(characters: Size) -> Bool {
  fits = Storage.set(:unsent, "factory.room-to-spare", " ".repeat(characters))
  _ = Storage.set(:unsent, "factory.room-to-spare", none)
  fits
}
