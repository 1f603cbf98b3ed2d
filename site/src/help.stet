// A dialog that explains the rules.
import icons { Icon }
import widgets/dialog
import widgets/shortcuts
import ./bench_keys
import ./emblems { Emblems }
import ./keys
import ./workshop

pub view Help(on.close) {
  <dialog.Dialog class="help" aria-label="Rules" on.close={on.close()}>
    <header>
      <h2>"How to play"</h2>
      <button class="ghost icon" aria-label="Close" on.click={on.close()}>
        <Icon name={icons.x}/>
      </button>
    </header>
    <p>
      "Make the arrangement that the puzzle asks for, in as few pops as you can. "
      "A bubble is " <strong>"floating"</strong> " if it doesn't touch the wire."
    </p>
    <ol>
      <li>
        <strong>"Pop a film. "</strong>
        "Its two bubbles join, and a bubble at either end of it loses a side. "
        "A stretch of wire counts as a side too."
      </li>
      <li>
        <strong>"The bubbles trade air. "</strong>
        "Each film passes one puff from the bubble with fewer sides to the one with more."
        <Ladder/>
      </li>
      <li>
        <strong>"Emptied bubbles vanish. "</strong>
        "The neighbor with the most sides takes each one's place, and then they all trade again."
      </li>
    </ol>
    <p class="preview">
      "Point at a film, or tap it once, for a " <strong>"preview"</strong> ". "
      "Its figures and arrows are for the first round of trade only. "
      "Its words tell you if more would follow."
    </p>
    <details>
      <summary>"The fine print"</summary>
      <ul>
        <li>
          "A bubble that's short of air gives its last puffs to the neighbors with the most sides."
        </li>
        <li>
          "Ties go to the earlier letter, and emptied bubbles vanish in the order of their letters."
        </li>
        <li>
          "Two bubbles that share several films can't be joined, by a pop or by a vanishing, since "
          "that would cut adrift the bubbles between them. Their films are drawn double."
        </li>
      </ul>
    </details>
    <details>
      <summary>"Keys"</summary>
      <p>"Aim at a film with the arrow keys, and pop it with Enter or Space."</p>
      <shortcuts.Sheet commands={keys.commands}/>
    </details>
    <Making/>
  </dialog.Dialog>
}

view Making() {
  <details open={workshop.draft is not none}>
    <summary>"Making your own"</summary>
    <p>
      "“Make your own”, in the list of puzzles, opens a workshop with the current puzzle's foam and "
      "goal. Nothing leaks or vanishes there. Choose a tool, and then click or tap the foam."
    </p>
    <ul>
      <li><strong>"Air. "</strong>"Choose a bubble, and give it 1 to 30 puffs."</li>
      <li>
        <strong>"Split. "</strong>
        "Choose two sides of a bubble, films or wire, and a new film runs between them. The part "
        "that lies clockwise from the first to the second takes a new letter and half the air, "
        "rounded down."
      </li>
      <li><strong>"Remove. "</strong>"Choose a film, and its bubbles join as in a pop."</li>
      <li>
        <strong>"Goal. "</strong>
        "Ask for one to three floating bubbles and their sides. You may also ask for their total "
        "air, and for the number of bubbles on the wire."
      </li>
    </ul>
    <p>
      "A foam has 4 to 13 bubbles, each with three sides or more and one stretch of wire at most. "
      "No two may share more than one film. Undo takes back each edit, and a reload keeps the draft."
    </p>
    <p>
      "After a pop, “Make one from here” opens the workshop with the foam as that turn leaves it. "
      "If the foam is outside those limits, it tells you why instead."
    </p>
    <p>
      "After each edit, the workshop looks for a way to the goal in 3 pops or fewer. Once it has a "
      "par, give your puzzle a title, and then Play it or Copy link to share it."
    </p>
    <p>"With the keys, aim at a bubble or a side, and choose it with Enter or Space."</p>
    <shortcuts.Sheet commands={bench_keys.commands}/>
  </details>
}

// The colors of the side counts, in the direction that air leaks.
view Ladder() {
  <div class="ladder" aria-hidden="true">
    for sides in 2..=8 {
      if sides > 2 { <Icon name={icons.arrow_right}/> }
      <span class="rung"><Emblems side_counts={[sides]}/><b>{sides}</b></span>
    }
  </div>
}
