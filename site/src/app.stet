import ./stage { Stage }

view Page() {
  <main class="game dark">
    <header class="masthead"><h1>"Foam " <em>"in a"</em> " Wire Frame"</h1></header>
    <div class="stage"><Stage/></div>
  </main>
}
