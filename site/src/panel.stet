// The words and buttons beside the foam.
import icons { Icon }
import ./address
import ./emblems { Emblems, Stars }
import ./game
import ./goal { count_on_wire, floating_air, floating_sides }
import ./message { Message }
import ./puzzles
import ./scene
import ./words

pub view Brief(on.browse) {
  live foam = scene.drawing.foam
  live wanted = game.puzzle.goal

  <section class="brief" class.made={game.source is some(:made(_, _))} aria-label="Goal">
    <header>
      <button class="browse" aria-haspopup="dialog" on.click={on.browse()}>
        <Icon name={icons.layout_grid}/>
        match game.source {
          some(:listed(number)) => "Puzzle {number} of {puzzles.all.size}"
          else => "All puzzles"
        }
      </button>
      <h2>{game.puzzle.title}</h2>
    </header>
    <div class="goal">
      <Emblems side_counts={@wanted.floating}/>
      <ul>
        <Demand
          is_met={floating_sides(@foam) == @wanted.floating}
          now={words.about_progress(floating_sides(@foam), @wanted.floating.size)}
        >
          "Leave just {words.about_floating(@wanted.floating)}"
        </Demand>
        if @wanted.air is some(air) {
          <Demand
            is_met={floating_air(@foam) == air}
            now="{words.puffs(floating_air(@foam))} afloat"
          >
            {words.about_air(air, @wanted.floating.size)}
          </Demand>
        }
        if @wanted.on_wire is some(count) {
          <Demand is_met={count_on_wire(@foam) == count} now="{count_on_wire(@foam)} on the wire">
            "Leave {count} bubbles on the wire"
          </Demand>
        }
      </ul>
    </div>
  </section>
}

view Demand(is_met: Bool, now: Str, children: view()) {
  <li class.met={is_met}>
    <strong>children()</strong>
    <small>
      if is_met { <Icon name={icons.check}/> }
      "Now: {now}"
    </small>
  </li>
}

pub view Controls() {
  <section class="controls" aria-label="Play">
    <Message/>
    <div class="buttons">
      <button disabled={game.pops == 0} on.click={game.take_back()}>
        <Icon name={icons.undo_2}/>"Undo"
      </button>
      <button disabled={game.pops == 0} on.click={game.start_over()}>
        <Icon name={icons.rotate_ccw}/>"Restart"
      </button>
      if game.phase == :won {
        <button class="primary" autofocus on.click={address.go_past(game.source)}>
          "Next"<Icon name={icons.arrow_right}/>
        </button>
      } else {
        <button disabled={game.phase != :choosing} on.click={game.ask_for_hint()}>
          <Icon name={icons.lightbulb}/>"Hint"
        </button>
      }
    </div>
    <dl class="tally">
      <div><dt>"Pops"</dt><dd>{game.pops}</dd></div>
      <div><dt>"Par"</dt><dd>{game.puzzle.par}</dd></div>
      <div><dt>"Total air"</dt><dd>{scene.drawing.foam.air.values().sum()}</dd></div>
    </dl>
  </section>
}
