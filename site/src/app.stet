import widgets/dialog
import widgets/toasts
import widgets/tooltips

import ./brush_panel { BrushPanel }
import ./camera_panel { CameraPanel }
import ./commands { press_key }
import ./feedback { Projector }
import ./filters { BrowserFilters, Filters }
import ./gallery { Gallery }
import ./help { Help }
import ./hint { Hint }
import ./playback
import ./recent
import ./replacing
import ./stage { Stage }
import ./toolbar { Toolbar }
import ./transport { Transport }

with Filters = BrowserFilters {}

// No handler or task can age the echoes without the player counting it.
claim never uses Projector.film except [playback.play_frame, gallery.grow_thumbnail]
claim never uses Projector.take_shot except [Projector.film]

// A drawing is only replaced once the row has had it, or after a yes. It's only thrown away
// after a yes.
claim before replacing.replace_with(_, _) {
  recent.keep returned true or dialog.confirm returned true
}

claim before recent.throw_away(_) { dialog.confirm returned true }

view Page() {
  <main class="app dark" on.keydown={press_key(event)}>
    <header class="masthead">
      <h1>"Drawing Inside the Feedback"</h1>
      <p>"Each camera films this page and shows it on this page. Draw, and watch it echo."</p>
    </header>
    <div class="easel"><Stage/><Transport/><Hint/></div>
    <div class="tools"><Toolbar/><BrushPanel/></div>
    <div class="gallery"><Gallery/></div>
    <div class="rig"><CameraPanel/><Help/></div>
    <dialog.ConfirmDialog/>
    <toasts.ToastList/>
    <tooltips.Tooltips/>
  </main>
}
