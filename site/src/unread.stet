// A saved drawing that couldn't be read is worth keeping, but only in room that nothing else needs.
import json
import storage

import ./saving
import ./scene { Scene }

// Before the drawing's slot saves over such text, it copies it to this key. Later copies get ".2",
// ".3" and so on after it.
const first_key = "{saving.storage_key}.unread"

// Tries the drawing's failed save once more, in case such text or a copy of one was in its way.
pub fn rescue(slot: storage.slot<Scene>) {
  // After a failed save the slot may have missed another tab's, so the text is checked again.
  if slot.is_unreadable
      and Storage.get(:local, saving.storage_key) is some(text)
      and json.try_decode<Scene>(text) is none {
    save_over(slot, text)
  } else {
    _ = retry_without_copies(() => {
      slot.change(_ => {})
      not slot.has_failed
    })
  }
}

// Tries a save that has failed once more, and returns whether that worked.
pub fn retry_without_copies(save: fn() -> Bool) -> Bool {
  copies = take_copies()
  if copies.is_empty() { return false }
  is_saved = save()
  keep_what_fits(copies)
  is_saved
}

// The slot won't replace the text unless there's room for it twice over, so it's given an empty one
// to replace. With none at all, it would no longer refuse to replace the work of a newer version of
// the page.
fn save_over(slot: storage.slot<Scene>, text: Str) {
  if not Storage.set(:local, saving.storage_key, "") { return }
  var copies = take_copies()
  slot.set(slot.value)
  is_saved = not slot.has_failed

  // This is the slot's copy of the empty text.
  _ = take_copies()
  if not is_saved {
    _ = Storage.set(:local, saving.storage_key, text)
  } else if not copies.has(text) {
    copies.push(text)
  }

  keep_what_fits(copies)
}

// Removes the copies from storage, and returns them with the newest last.
fn take_copies() -> List<Text> {
  var copies = List<Text>()
  for key in Storage.keys(:local).filter(key => key.starts_with(first_key)) {
    if Storage.get(:local, key) is some(text) { copies.push(text) }
    _ = Storage.set(:local, key, none)
  }

  copies
}

// The newest gets the first chance.
fn keep_what_fits(copies: [Text]) {
  for i, text in reverse copies {
    _ = Storage.set(:local, if i == 0 { Text(first_key) } else { "{first_key}.{i + 1}" }, text)
  }
}
