// The line of words under the goal, which says what has just happened or what would happen next.
import ./emblems { Stars }
import ./forecast { Forecast }
import ./game
import ./hints
import ./words

pub view Message() {
  <div class="message {game.phase.name}" role="status">
    if game.aim is not none {
      <Prospect/>
    } else {
      match game.phase {
        :choosing => <p>{advice()}</p>
        :trading => <p>"The bubbles are trading air…"</p>
        :lost => <p>"Too few bubbles are floating, and none ever leaves the wire. Try Undo."</p>
        :won => <Victory/>
      }
    }
  </div>
}

fn advice() -> Text {
  if hints.think.running { return "Thinking…" }
  match hints.hint {
    some(:next(pop, needed)) =>
      "Pop the green film, between {pop.kept} and {pop.lost}. You're {words.pops(needed)} away."
    some(:out_of_reach) =>
      "There's no way to the goal from here in {hints.pops_ahead} pops or fewer. Try Undo."
    none if not game.last_turn.is_empty() => words.about_turn(game.last_turn)
    none if game.is_bad_address => "That address isn't a puzzle. {game.puzzle.tip}"
    none => game.puzzle.tip
  }
}

view Prospect() {
  live outlook = Forecast(game.foam, game.aim)

  <p>
    {@outlook.in_words()}
    if @outlook.pop is not none and game.aimer is some(:tap) {
      <strong>" Tap again to pop."</strong>
    }
  </p>
}

view Victory() {
  live par = game.puzzle.par

  <Stars count={game.puzzle.stars_for(game.pops)}/>
  <p>
    <strong>"Solved in {words.pops(game.pops)}. "</strong>
    if game.pops == @par { "It can't be done in fewer." } else { "It can be done in {@par}." }
  </p>
}
