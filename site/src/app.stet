import ./stage { Stage }

view Page() {
  <main class="app dark">
    <header class="masthead">
      <h1>"Drawing Inside the Feedback"</h1>
      <p>"Each camera films this page and shows it on this page. Draw, and watch it echo."</p>
    </header>
    <div class="easel"><Stage/></div>
  </main>
}
