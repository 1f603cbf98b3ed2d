// The page: the foam, with its goal and controls beside it.
import icons { Icon }
import widgets/tooltips
import ./bench { Bench, Heading }
import ./bench_keys
import ./bench_stage { BenchStage }
import ./game
import ./help { Help }
import ./ink { CanvasLettering, Lettering }
import ./keys
import ./panel { Brief, Controls }
import ./picker { Picker }
import ./progress
import ./sound
import ./stage { Stage }
import ./workshop

with Lettering = CanvasLettering {}

// Only a pop can change a score, so nothing in the list of puzzles or the workshop does.
claim never uses Storage.set except [progress.record, sound.toggle]
claim never uses progress.record except [game.pop]

view Page() {
  var is_picking = false
  var is_reading_rules = false

  <main
    class="game dark"
    class.workshop={workshop.draft is not none}
    class.made={game.source is some(:made(_, _))}
    on.keydown={press(event)}
    on.beforeinput={workshop.hear_typing()}
  >
    <header class="masthead">
      <h1>"Foam " <em>"in a"</em> " Wire Frame"</h1>
      <button
        class="ghost icon"
        aria-label="Sound"
        data-tip="Sound"
        aria-pressed={sound.is_on}
        on.click={sound.toggle()}
      >
        <Icon name={if sound.is_on { icons.volume_2 } else { icons.volume_x }}/>
      </button>
      <button
        class="ghost icon"
        aria-label="How to play"
        data-tip="How to play"
        on.click={@is_reading_rules = true}
      >
        <Icon name={icons.circle_question_mark}/>
      </button>
    </header>
    if workshop.draft is some(draft) {
      <Heading draft={draft} on.browse={@is_picking = true}/>
      <div class="stage"><BenchStage/></div>
      <Bench draft={draft}/>
    } else if game.source is none {
      <p class="stage waiting" role="status">"Thinking…"</p>
    } else {
      <Brief on.browse={@is_picking = true}/>
      <div class="stage"><Stage/></div>
      <Controls/>
    }
    if @is_picking { <Picker on.close={@is_picking = false}/> }
    if @is_reading_rules { <Help on.close={@is_reading_rules = false}/> }
    <tooltips.Tooltips/>
  </main>
}

fn press(event: KeyEvent) {
  if workshop.draft is not none {
    bench_keys.press(event)
  } else if game.source is not none {
    keys.press(event)
  }
}
