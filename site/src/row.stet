// The row of recent drawings, which are those that were last replaced on the page.
import json { Json }

import ./presets { Preset }
import ./scene { Scene }

const most_drawings = 3

// The newest is first.
pub type Row { pub readonly drawings: List<Scene> }
  claim @drawings.size <= 3
  // allow(slow-guard): there are at most three drawings.
  claim every older in 0..@drawings.size {
    every newer in 0..older { @drawings[older] != @drawings[newer] }
  }

pub Row is Json

pub fn Row.new() -> Row { Row { drawings: [] } }

pub fn is_worth_keeping(drawing: Scene) -> Bool {
  not drawing.marks.is_empty() and Preset.all.all(preset => preset.scene().marks != drawing.marks)
}

pub fn Row.put_first(edit self, drawing: Scene) {
  // The others follow it in their order, as far as there's room.
  spec others = (old @drawings).filter(other => other != drawing)
  claim identical(@drawings, [drawing] + others[..min(others.size, 2)])

  // A drawing only goes if it was the third, and then three newer ones are left.
  claim every i, earlier in old @drawings {
    earlier == drawing
      or (any kept in @drawings { identical(kept, earlier) })
      or (i == 2 and @drawings.size == 3 and not (old @drawings).has(drawing))
  }

  @remove(drawing)
  @drawings.insert(0, drawing)
  @drawings.truncate(most_drawings)
}

pub fn Row.remove(edit self, drawing: Scene) {
  claim identical(@drawings, (old @drawings).filter(other => other != drawing))

  @drawings.retain(other => other != drawing)
}
