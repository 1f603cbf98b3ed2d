import ./panel { Brief, Controls }
import ./stage { Stage }

view Page() {
  <main class="game dark">
    <header class="masthead"><h1>"Foam " <em>"in a"</em> " Wire Frame"</h1></header>
    <Brief/>
    <Controls/>
    <div class="stage"><Stage/></div>
  </main>
}
