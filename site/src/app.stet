import widgets/tooltips

import ./stage { Stage }
import ./transport { Transport }

view Page() {
  <main class="app dark">
    <header class="masthead">
      <h1>"Drawing Inside the Feedback"</h1>
      <p>"Each camera films this page and shows it on this page. Draw, and watch it echo."</p>
    </header>
    <div class="easel"><Stage/><Transport/></div>
    <tooltips.Tooltips/>
  </main>
}
