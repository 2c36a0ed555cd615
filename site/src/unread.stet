// The copy of a saved drawing that couldn't be read. It only gets the room that nothing else needs.

// The drawing's slot makes its own copy under this key.
const key = "scene.unread"

pub fn keep_if_room(text: Str) { _ = Storage.set(:local, key, text) }

// Stores a text, and gives up the copy if it's in the way. Returns whether that worked.
pub fn store_ahead(other_key: Str, text: Str) -> Bool {
  Storage.set(:local, other_key, text) or give_way_to(() => Storage.set(:local, other_key, text))
}

// Tries a save that has failed once more, without the copy. Returns whether that worked.
pub fn give_way_to(save: fn() -> Bool) -> Bool {
  text = Storage.get(:local, key) else return false
  _ = Storage.set(:local, key, none)
  is_saved = save()
  keep_if_room(text)
  is_saved
}
