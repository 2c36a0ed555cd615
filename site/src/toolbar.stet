import icons { Icon }

import ./hand
import ./studio

pub view Toolbar() {
  <div class="segmented" role="group" aria-label="Tool">
    <button aria-pressed={hand.tool is :draw} on.click={hand.take_tool(:draw)}>
      <Icon name={icons.brush}/>"Draw"
    </button>
    <button aria-pressed={hand.tool is :aim} on.click={hand.take_tool(:aim)}>
      <Icon name={icons.video}/>"Aim"
    </button>
  </div>
  <div class="toolbar">
    <button
      aria-label="Undo"
      data-tip="Undo"
      disabled={not studio.can_undo}
      on.click={studio.undo()}
    >
      <Icon name={icons.undo_2}/>
    </button>
    <button
      aria-label="Redo"
      data-tip="Redo"
      disabled={not studio.can_redo}
      on.click={studio.redo()}
    >
      <Icon name={icons.redo_2}/>
    </button>
    <button
      aria-label="Clear the marks"
      data-tip="Clear the marks"
      disabled={studio.scene.marks.is_empty()}
      on.click={studio.clear_marks()}
    >
      <Icon name={icons.trash_2}/>
    </button>
  </div>
}
