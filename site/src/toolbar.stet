import browser
import icons { Icon }
import widgets/toasts

import ./hand
import ./history
import ./replacing
import ./saving

pub view Toolbar() {
  <div class="segmented" role="group" aria-label="Tool">
    <button aria-pressed={hand.tool is :draw} on.click={hand.take_tool(:draw)}>
      <Icon name={icons.brush}/>"Draw"
    </button>
    <button aria-pressed={hand.tool is :aim} on.click={hand.take_tool(:aim)}>
      <Icon name={icons.video}/>"Aim"
    </button>
    <button aria-pressed={hand.tool is :erase} on.click={hand.take_tool(:erase)}>
      <Icon name={icons.eraser}/>"Erase"
    </button>
    <button aria-pressed={hand.tool is :recolor} on.click={hand.take_tool(:recolor)}>
      <Icon name={icons.paint_bucket}/>"Recolor"
    </button>
  </div>
  <div class="toolbar">
    <button
      aria-label="Undo"
      data-tip="Undo"
      disabled={not history.can_undo}
      on.click={history.undo()}
    >
      <Icon name={icons.undo_2}/>
    </button>
    <button
      aria-label="Redo"
      data-tip="Redo"
      disabled={not history.can_redo}
      on.click={history.redo()}
    >
      <Icon name={icons.redo_2}/>
    </button>
    <button
      aria-label="Clear the marks"
      data-tip="Clear the marks"
      disabled={saving.scene.marks.is_empty()}
      on.click={replacing.clear_marks()}
    >
      <Icon name={icons.trash_2}/>
    </button>
    <button aria-label="Save a picture" data-tip="Save a picture" on.click={await save_picture()}>
      <Icon name={icons.download}/>
    </button>
  </div>
}

fn save_picture() {
  canvas = document.element("canvas#page")
  if await canvas.blob("image/png") is some(picture) {
    Files.download(File([picture], "feedback.png", type: "image/png"))
  } else {
    toasts.show("The browser couldn't make the picture.", kind: :error)
  }
}
