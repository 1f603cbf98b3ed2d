// A dialog that lists the puzzles, with the stars that each has earned.
import icons { Icon }
import widgets/dialog
import ./address
import ./draft { Draft }
import ./emblems { Emblems, Stars }
import ./game
import ./limits { Refusal }
import ./progress { stars_of }
import ./puzzles
import ./words
import ./workshop

pub view Picker(on.close) {
  var refusal: Refusal? = none

  fn make_from_here() {
    first = Draft.of_game(game.foam, game.puzzle.goal) catch reason {
      @refusal = reason
      return
    }

    address.pin(game.source)
    workshop.open(first)
    on.close()
  }

  <dialog.Dialog class="picker" aria-label="Choose a puzzle" on.close={on.close()}>
    <header>
      <h2>"Puzzles"</h2>
      <p>"{puzzles.all.sum(it => stars_of(it))} of {3 * puzzles.all.size} stars"</p>
      <button class="ghost icon" aria-label="Close" on.click={on.close()}>
        <Icon name={icons.x}/>
      </button>
    </header>
    <nav aria-label="Puzzles by number">
      for i, puzzle in puzzles.all key i {
        <a
          href="?puzzle={i + 1}"
          aria-current={if game.source == :listed(i + 1) { "page" }}
          on.click={on.close()}
        >
          <Emblems side_counts={puzzle.goal.floating}/>
          <span>"{i + 1}. {puzzle.title}"</span>
          <Stars count={stars_of(puzzle)}/>
        </a>
      }
    </nav>
    if game.has_begun and @refusal is some(reason) {
      <p class="refusal" role="alert">{words.about_unfit_foam(reason)}</p>
    }
    <footer>
      <button
        on.click={
          workshop.open(Draft.of(game.puzzle))
          on.close()
        }
      >
        <Icon name={icons.pencil}/>"Make your own"
      </button>
      if game.has_begun {
        <button on.click={make_from_here()}>
          <Icon name={icons.git_branch}/>"Make one from here"
        </button>
      }
      <button
        class="primary"
        on.click={
          address.go_to_fresh(game.source)
          on.close()
        }
      >
        <Icon name={icons.wind}/>"Blow a fresh foam"
      </button>
    </footer>
  </dialog.Dialog>
}
