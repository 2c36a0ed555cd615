// A saved drawing that couldn't be read is worth keeping, but only in room that nothing else needs.

// Before the drawing's slot saves over such text, it copies it to this key. Later copies get ".2",
// ".3" and so on after it.
const first_key = "scene.unread"

// Each of these tries a save that has failed once more, and returns whether that worked.

pub fn retry_without_copies(save: fn() -> Bool) -> Bool {
  copies = take_copies()
  if copies.is_empty() { return false }
  is_saved = save()
  keep_what_fits(copies)
  is_saved
}

// The slot won't replace the text under `key` unless there's room for it twice over, so it's given
// an empty one to replace. With none at all, it would no longer refuse to replace the work of a
// newer version of the page.
pub fn retry_without_text(key: Str, text: Str, save: fn() -> Bool) -> Bool {
  if not Storage.set(:local, key, "") { return false }
  var copies = take_copies()
  is_saved = save()

  // This is the slot's copy of the empty text.
  _ = take_copies()
  if not is_saved {
    _ = Storage.set(:local, key, text)
  } else if not copies.has(text) {
    copies.push(text)
  }

  keep_what_fits(copies)
  is_saved
}

// Removes the copies from storage, and returns them with the newest last.
fn take_copies() -> List<Text> {
  var copies = List<Text>()
  for key in Storage.keys(:local).filter(key => key.starts_with(first_key)) {
    if Storage.get(:local, key) is some(text) { copies.push(text) }
    _ = Storage.set(:local, key, none)
  }

  copies
}

// The newest gets the first chance.
fn keep_what_fits(copies: [Text]) {
  for i, text in reverse copies {
    _ = Storage.set(:local, if i == 0 { Text(first_key) } else { "{first_key}.{i + 1}" }, text)
  }
}
