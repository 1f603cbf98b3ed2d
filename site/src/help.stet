// A dialog that explains the rules.
import icons { Icon }
import widgets/dialog
import widgets/shortcuts
import ./emblems { Emblems }
import ./keys

pub view Help(on.close) {
  <dialog.Dialog class="help" aria-label="Rules" on.close={on.close()}>
    <header>
      <h2>"How to play"</h2>
      <button class="ghost icon" aria-label="Close" on.click={on.close()}>
        <Icon name={icons.x}/>
      </button>
    </header>
    <p>
      "Make the arrangement that the puzzle asks for, in as few pops as you can. "
      "A bubble is " <strong>"floating"</strong> " if it doesn't touch the wire."
    </p>
    <ol>
      <li>
        <strong>"Pop a film. "</strong>
        "Its two bubbles join, and a bubble at either end of it loses a side. "
        "A stretch of wire counts as a side too."
      </li>
      <li>
        <strong>"The bubbles trade air. "</strong>
        "Each film passes one puff from the bubble with fewer sides to the one with more."
        <Ladder/>
      </li>
      <li>
        <strong>"Emptied bubbles vanish. "</strong>
        "The neighbor with the most sides takes each one's place, and then they all trade again."
      </li>
    </ol>
    <p class="preview">
      "Point at a film, or tap it once, for a " <strong>"preview"</strong> ". "
      "Its figures and arrows are for the first round of trade only. "
      "Its words tell you if more would follow."
    </p>
    <details>
      <summary>"The fine print"</summary>
      <ul>
        <li>
          "A bubble that's short of air gives its last puffs to the neighbors with the most sides."
        </li>
        <li>
          "Ties go to the earlier letter, and emptied bubbles vanish in the order of their letters."
        </li>
        <li>
          "Two bubbles that share several films can't be joined, by a pop or by a vanishing, since "
          "that would cut adrift the bubbles between them. Their films are drawn double."
        </li>
      </ul>
    </details>
    <details>
      <summary>"Keys"</summary>
      <p>"Aim at a film with the arrow keys, and pop it with Enter or Space."</p>
      <shortcuts.Sheet commands={keys.commands}/>
    </details>
  </dialog.Dialog>
}

// The colors of the side counts, in the direction that air leaks.
view Ladder() {
  <div class="ladder" aria-hidden="true">
    for sides in 2..=8 {
      if sides > 2 { <Icon name={icons.arrow_right}/> }
      <span class="rung"><Emblems side_counts={[sides]}/><b>{sides}</b></span>
    }
  </div>
}
