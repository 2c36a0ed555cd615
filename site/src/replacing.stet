// The commands that replace a whole drawing, which is first kept among the recent ones.
import widgets/dialog

import ./presets { Preset }
import ./recent
import ./saving
import ./scene { Scene }
import ./studio { Echoes }

pub action clear_marks() {
  skip if running

  cleared = (await make_way(none)) else return
  replace_with(Scene { ..cleared, marks: [] }, :rebuild)
}

pub action start_from(preset: Preset) {
  skip if running

  if await make_way(none) is none { return }
  replace_with(preset.scene(), :replay)
}

pub action reopen(drawing: Scene) {
  skip if running

  if await make_way(copy drawing) is none { return }
  recent.put_first(drawing)
  replace_with(drawing, :replay)
}

fn replace_with(next: Scene, echoes: Echoes) { studio.change(it => it = next, echoes: echoes) }

// Puts the newest drawing among the recent ones, or else asks. Returns that drawing if it may be
// replaced.
fn make_way(chosen: Scene?) -> Scene? {
  loop {
    replaced = saving.newest()
    if recent.keep(replaced, chosen) { return replaced }
    is_agreed = await dialog.confirm(
      "Replace this drawing without keeping it?",
      detail: "It couldn't be saved with your recent drawings. The browser's storage may be full.",
      accept: "Replace it",
      is_destructive: true,
    )

    if not is_agreed { return none }

    // A yes doesn't cover what another tab has drawn while the question was open.
    if saving.newest() == replaced { return replaced }
  }
}
