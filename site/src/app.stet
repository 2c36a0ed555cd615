import widgets/tooltips

import ./brush_panel { BrushPanel }
import ./camera_panel { CameraPanel }
import ./gallery { Gallery }
import ./hint { Hint }
import ./stage { Stage }
import ./toolbar { Toolbar }
import ./transport { Transport }

view Page() {
  <main class="app dark">
    <header class="masthead">
      <h1>"Drawing Inside the Feedback"</h1>
      <p>"Each camera films this page and shows it on this page. Draw, and watch it echo."</p>
    </header>
    <div class="easel"><Stage/><Transport/><Hint/></div>
    <div class="tools"><Toolbar/><BrushPanel/></div>
    <div class="rig"><CameraPanel/></div>
    <div class="gallery"><Gallery/></div>
    <tooltips.Tooltips/>
  </main>
}
