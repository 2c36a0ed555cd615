// The row of recent drawings, as it's saved. It has a key of its own, so that a stroke doesn't have
// to save it again, and neither it nor the page's drawing can make the other unreadable.
import json
import storage

import ./row { Row, is_worth_keeping }
import ./scene { Scene }
import ./unread

const key = "recent"

live saved = storage.slot(key, Row())

pub live drawings = @saved.value.drawings
pub live is_unreadable = @saved.is_unreadable

// Keeps a drawing that's about to be replaced, and returns false if it would be lost. One that was
// chosen from the row goes ahead of it in the same save, so that it's never pushed out.
pub fn keep(replaced: Scene, chosen: Scene?) -> Bool {
  if not is_worth_keeping(replaced) { return true }
  var row = newest()
  row.put_first(replaced.renumbered())
  if chosen is some(drawing) { row.put_first(drawing) }
  save(row)
}

pub fn put_first(chosen: Scene) {
  var row = newest()
  row.put_first(chosen)

  // If this fails, the drawing is still in its old place.
  _ = save(row)
}

// Returns false if the drawing is still there.
pub fn throw_away(drawing: Scene) -> Bool {
  var row = newest()
  row.remove(drawing)
  save(row)
}

// It may be from a tab that this one hasn't heard.
fn newest() -> Row {
  @saved.read_again()
  @saved.value
}

// The slot's own `change` would show a row that it had failed to save, and save it later.
fn save(row: Row) -> Bool {
  is_saved = row == @saved.value or store(row) or unread.retry_without_copies(() => store(row))
  @saved.read_again()
  is_saved
}

fn store(row: Row) -> Bool { Storage.set(:local, key, json.encode(row)) }
