import icons { Icon }
import widgets/dialog
import widgets/shortcuts

import ./commands { commands }

pub view Help() {
  var shows_keys = false

  <section class="panel">
    <h2>"Things to try"</h2>
    <ul>
      <li>
        <b>"Draw inside a small echo."</b>
        " The page traces it back, so your mark appears in the larger ones too."
      </li>
      <li><b>"Choose Aim, and drag a pin."</b>" It marks where a camera's tunnel ends."</li>
      <li>
        <b>"Choose Erase, and point at any echo."</b>" The whole stroke goes, with all its echoes."
      </li>
      <li><b>"Pause, pick Fern, then Step"</b>" to see it grow from a single line."</li>
    </ul>
    <button class="small wide-only" on.click={@shows_keys = true}>
      <Icon name={icons.keyboard}/>"Keyboard shortcuts"
    </button>
    if @shows_keys {
      <dialog.Dialog aria-label="Shortcuts" on.close={@shows_keys = false}>
        <h3>"Shortcuts"</h3>
        <shortcuts.Sheet commands={commands}/>
        <footer><button on.click={@shows_keys = false}>"Close"</button></footer>
      </dialog.Dialog>
    }
  </section>
}
