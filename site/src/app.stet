import icons { Icon }
import ./game
import ./stage { Stage }

view Page() {
  <main class="game dark">
    <header class="masthead"><h1>"Foam " <em>"in a"</em> " Wire Frame"</h1></header>
    <section class="controls" aria-label="Play">
      <div class="buttons">
        <button disabled={game.pops == 0} on.click={game.take_back()}>
          <Icon name={icons.undo_2}/>"Undo"
        </button>
        <button disabled={game.pops == 0} on.click={game.start_over()}>
          <Icon name={icons.rotate_ccw}/>"Restart"
        </button>
      </div>
    </section>
    <div class="stage"><Stage/></div>
  </main>
}
