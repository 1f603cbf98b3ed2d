# Foam in a Wire Frame

A puzzle on a canvas. A wire ring holds a cluster of soap bubbles, each marked with its air. Pop
films, and let the bubbles trade air, until you have the arrangement that's asked for. Most often
that's one four-sided bubble floating in the middle. There are fifteen puzzles, and fresh ones that
are blown at random, each with an address to share. The browser keeps your best score for the
fifteen, but not a game in progress.

Point at a film to see what popping it would do, and click to pop it. With a finger or a stylus,
tap once to look and again to pop. With the keyboard, aim with the arrows or N, and pop with Enter.
Z undoes, R restarts, and H gives a hint. The letter keys need a Latin layout.

"Make your own", in the list of puzzles, opens a workshop where you can edit a foam and its goal,
learn its par, and share it as a link. After a pop, "Make one from here" opens it with the foam as it
stands. How to play lists its tools and keys.

    stet run --watch       # serves the page
    stet test --scripts    # needs Chromium
    stet prove

It's written in Stet, whose pages are experimental. It has been tried only in Chromium.

## The rules

SPEC.md leaves the details open, and they were decided as follows.

- A bubble's **sides** are its films and its stretches of wire. It **floats** if it has no stretch
  of wire. The last one needn't cover the center, and where a bubble is drawn never decides a game.
- A **pop** joins two bubbles under the earlier letter, and a bubble at either end of the film loses
  a side. Two bubbles that share several films can't be joined, since that would cut others adrift.
- After a pop there's one **round** of trade, in which each film passes one puff from the bubble
  with fewer sides to the one with more. Leaking doesn't go on until the foam is calm, since the
  first pop would then decide the whole game.
- A bubble gives only the air that it began the round with. If it's short, the neighbors with the
  most sides get its puffs.
- Emptied bubbles **vanish**, in the order of their letters. Each one's place goes to the neighbor
  with the most sides, of those that it can join. Then there's another round, and so on.
- Ties go to the earlier letter.
- The goal is judged when the turn is over. Par is the fewest pops possible, and earns three stars.
  One more pop earns two, and any more earn one. Hints are free, and look three pops ahead.
- An address that names no puzzle stands for the first that was unsolved when the page was loaded.
  Choosing the puzzle that's being played keeps its game.
- A game in progress isn't kept after a reload, Restart or another puzzle, and a fresh foam keeps no
  score.
- The warning that storage is blocked or full may cover buttons until it's dismissed.
- A **preview** shows the join and the first round, and names the bubbles which that round would
  empty. If any puff would leak later, it adds that the rest would trade again, and counts any more
  that would vanish by the end of the turn. It says no more, since that would give the puzzle away.
  Aiming never changes the foam, the count of pops or a score. In a game, a stylus works as a finger
  does, so hovering with one shows nothing, and its preview stays when it's lifted.
- Each **label** is on a plate of its bubble's color, so that no line runs through it. Its letter is
  set at 11 pixels or more. It shrinks to fit its bubble, and overhangs with a rim if that's too thin.
  Arrows slide along their films to keep clear. Where tiny bubbles crowd together on a small phone,
  the labels come first, and may cover an arrow or a short film, which can still be popped.
- Sideways, from 640 by 360 up, the ring, the goal, the message and the three buttons are in view
  with no scrolling. Upright at 360 by 640, the ring, the goal and the message are. No message moves
  the foam or changes its size.
- In a contrast theme, every name, star and control has the theme's colors, and the current puzzle's
  card has a thick edge.
- If the browser's graphics restart, the foam comes back by itself, with the game or draft as it was.

### The workshop

- "Make your own" begins a new draft from the current puzzle's starting foam and goal, titled "My
  foam", with nothing to undo. In the workshop, it keeps the draft that's open.
- "Make one from here" is offered in any puzzle, even once it's won or lost, after a pop. Its
  draft begins with just the foam that was being played, as it is once the turn is over: the same
  letters, air and neighbors, in the same clockwise order. The picture is drawn afresh, so it may be
  turned in the ring. The goal, the title and Undo are as for "Make your own", and the par is counted
  from that foam. Back returns to the puzzle, at its start, even after a reload, since an address that
  named no puzzle is made to name it. No saved score changes.
- If that foam breaks a limit, it isn't altered to fit. The list stays open and says why, and the
  game is left as it was. That's common, most often for a bubble of over 30 puffs.
- The **edits** are to set a bubble's air, split a bubble, remove a film, set the goal and set the
  title. Nothing leaks or vanishes. In a split, the part that lies clockwise from the first side to
  the second takes the earliest unused letter and half the air, rounded down.
- The **limits** are 4 to 13 bubbles, each with 1 to 30 puffs, three sides or more, and one stretch
  of wire at most. No two share more than one film. A goal has one to three floating bubbles of 2 to
  12 sides, and may ask for their air (1 to 390) and the number on the wire (2 to 12). A title has 1
  to 24 characters, counted as Unicode's code points, and loses any spaces typed at its ends.
- An edit that would break a limit changes nothing, and a message says why. If it would break
  several, the message names one. Neither it nor an edit that makes no difference is a step for Undo.
- A click or tap on Copy link, Play, More air or Less air ends any typing. If that text is refused,
  the click does nothing else, and the reason stays. The next click works as usual.
- The draft is kept in the workshop's own address, so a reload keeps it, Back returns to it, and each
  tab has its own. Back or a reload drops text which was typed but wasn't entered. Undo's steps last
  until a reload, or until another draft is opened.
- The **verdict** is that the goal is already met, or a par of 1 to 3 with the number of first pops
  that can reach it, or that there's no way in 3 pops or fewer. It's "Thinking…" until it's known
  for the draft that's shown. Play and Copy link need a par.
- If Play or Copy link was enabled when it was pressed, the click counts, even if it ends some typing.
  It **waits** for the edited draft's verdict, and then plays or copies that draft, or says that it
  has no par. Another edit, Undo or leaving the workshop cancels the wait. So does an edit that's
  refused, whose reason would be hidden, or one that's only begun, by typing in a field.
- A **made puzzle** keeps no score, and Next leads to a fresh foam. Its address holds no par, so the
  page works that out, a little at each frame, and shows "Thinking…" in its place until it has.
- A **bad address** can't be read, isn't a flat foam in one piece, breaks a limit, or has no par of 1
  to 3. It stands for the first unsolved puzzle, whose tip then follows "That address isn't a
  puzzle." So does a `puzzle` or a `foam` that names none. An address that asks for none is silent.
- One click or tap chooses a side or removes a film, since there's no preview to look at first. A
  label that overhangs counts as part of its own bubble.
- On the screens above, the workshop's ring, verdict and any refusal are in view together. A made
  puzzle's title is smaller there, and its goal has no emblems.
- A made foam is **drawn** to scale, unless a bubble would be too small or thin for its label. That
  one then borrows room from the others, so in a lopsided or deeply nested foam, only the figures
  tell which has more air. The drawing stops six seconds after an edit at the latest, even if it's
  still creeping. A small bubble with many sides may look crumpled. Where thin bubbles lie side by
  side on the smallest phone, a label may be pushed off its bubble or clip another, as happened in
  one of 2,000 wild drafts.

### A made puzzle's address

It's `?made=TITLE.SIDES.AIR.WIRE.FOAM`, percent-encoded. The workshop's has `draft` for `made`.

    ?made=My%20foam.4-4.5.any.A5_DEFBG-B6_wCGAF-C8_wDGB-D5_wEAGC-E7_wFAD-F6_wBAE-G4_BCDA

| Field | What it holds |
|-|-|
| TITLE | The title, which may have dots of its own |
| SIDES | The side counts of the goal's floating bubbles, with `-` between them |
| AIR | Their total air, or `any` |
| WIRE | The number of bubbles on the wire, or `any` |
| FOAM | The bubbles, with `-` between them. Each is a capital letter, its puffs, `_`, and its neighbors in clockwise order, where `w` is the wire |

A garbled escape in the title, such as `%FF`, doesn't make an address bad. The puzzle opens, with the
replacement character (U+FFFD) in its place.

## What's proved

Of a game:

- **Air is whole puffs, and the total never changes,** in a pop, a round or a whole turn. No bubble
  has less than none. Joining two bubbles adds their air, and touches no other's.
- **A leak's direction depends only on the two side counts.** Each puff goes through a film, toward
  the bubble with more sides, and a film passes one puff at most in a round. A bubble gives a puff
  through each such film while its air lasts, first to the neighbors with the most sides, and then to
  earlier letters. Its air changes by just what it gave and got.
- **A pop changes the walls as the rules say.** The joined bubble has the neighbors of both, and
  their sides less four, or just the wire if it's the last. Any other bubble loses a side for each
  end of the film that it touches. No other bubbles meet or part.
- **The walls always fit together.** Until one bubble is left, three walls meet at each junction,
  each bubble has a single outline, and the foam is flat and in one piece.
- **A turn always ends, and never panics.** It leaves fewer bubbles than before, and none of them
  empty. Its rounds and vanishings come in the order above, and each emptied bubble's place goes to
  the neighbor that the rules name.
- **A turn's record leaves nothing out.** A drawing that acts it out, step by step, ends up with the
  very foam that the goal is judged on.
- No bubble leaves the wire, so a game that's called lost can't be won by more pops.
- A preview has the turn's own join and first round. A bubble's label is given that bubble's air,
  sides and gain.
- **A preview owns up to a chain,** exactly when a puff would leak after the first round. The bubbles
  that it names would all vanish, and it counts just the others that would. Putting that into words
  is only tested.
- The list of possible pops has every film that may be popped, and no other.
- A number of pops earns the stars that the rules give it, for the puzzle's par.
- Only the code that makes a pop can record a score. That making, editing or playing a puzzle of your
  own never changes one is only tested.
- Smoothing the drawing leaves the foam's walls and air as they were.
- A drawing that's left alone counts as at rest after twenty seconds of smoothing at the latest, or
  six for a made foam. A few lopsided foams turn slowly until then.

Of the workshop:

- **Every draft is within the limits, and its walls fit together,** whatever was edited or typed
  into an address. Its bubbles have the air and the neighbors that its link lists.
- **A draft made from a game's foam has just that foam's** letters, air and neighbors, in the same
  order, with the goal that it was given and the title "My foam".
- An edit to the title or the goal changes just that, and no other edit changes either. Setting a
  bubble's air, or removing a film, moves no other air.
- **A verdict is true of the draft that it's given for.** A made puzzle can be won in its par and in
  no fewer pops, and "no way" means none in 3 pops or fewer. Its two counts of first pops miss none,
  but that none is counted twice is only tested.
- **A link's text reads back as the draft that it was written from,** with the same title, goal,
  letters, air and neighbors, in the same order.
- Editing a draft, making one from a game and reading any text as a link never panic. Each may
  refuse, and that it does so only with good reason is only tested.

Where the proofs stop:

- They rely on a few pieces of code that are only tested: judging whether a goal is met, reading a
  bubble's neighbors off its walls, and telling from a turn's record whether a puff leaked after the
  first round.
- They rule out a panic only where that's said above.
- Except for the one about scores, they don't cover the page's controls or what it shows. None says
  where a curve or a label is drawn.

## What's checked as it runs

- **Smoothing never changes which bubbles touch in the picture.** The physics only proposes a move.
  It's refused if walls would cross, come apart or touch where there's no junction, or a bubble
  would turn inside out. It's proved that smoothing moves nothing unless that check passes. The check
  itself is only tested, by examples and against an exact model on a grid, which leaves out rounding.
  Nothing proves that a move is ever accepted.
- A new foam's walls are checked once, and it panics if they don't fit together. It's proved that
  no bad foam passes. That the listed and fresh puzzles do pass is only tested. An edit or an
  address gets the same check, and is refused if it fails.

## What's only tested

- That the page hands each step of a turn to the drawing. The page tests compare the shown foam with the
  judged one, whenever no turn is being acted out.
- That the curves can be pieced together after a pop, and that the picture which a pop or a new
  puzzle starts from is a true one.
- Goals, hints and the pars of listed and fresh puzzles. Each listed puzzle and forty fresh ones are
  solved by search.
- What a split does, the walls that a removal leaves, and that an edit is refused only if it would
  break a limit, with the right reason.
- That "Make one from here" is given the foam at the end of the turn, and refuses it only if it breaks
  a limit, with the right reason. Each first pop of the listed puzzles is tried, and random games.
- That a listed puzzle's best score is kept, and that nothing done in the workshop or in a made puzzle
  changes one.
- That the order in which a link lists a bubble's neighbors is clockwise on the screen.
- That a verdict arrives, and that the page shows and plays the draft and the par that were judged.
- That Copy link and Play go on with nothing but the draft that's shown, and only once it has a par,
  and that neither they, More air nor Less air hide why typed text was refused. Each field is tried
  with each of its buttons, by mouse and finger.
- That a link survives the browser's percent-encoding, and that one cut short can't be read.
- That made foams settle into curves with legible labels, for two dozen lopsided and nested ones.
- That the curves settle, with room for each bubble and the wire still round, and that a bubble's
  label is centered inside it. That they go on moving after a refusal is tried for every first and
  second pop of the listed puzzles, at the slowest frame rate.
- That the figures painted in a bubble are its own. Tests read what's written on the canvas and
  where, in a preview, after a turn and after Undo. They see that it leaves ink, but don't read the
  letters from the pixels.
- That labels can be read. Tests look at their sizes, and at the pixels behind them, in eight
  positions. For every preview of one random game of each listed puzzle, they see that each plate is
  centered in its own bubble, and covers no other plate and no arrow.
- That aiming changes nothing, and that a preview's words are the same by mouse, finger and keys.
- What's in view, and that the ring stays put, with the longest previews on some forty screens.
- That a stylus does what a finger does, that the foam comes back after a graphics restart, and that
  text and icons have a contrast of 7 to 1 or more in a light and a dark contrast theme. The stylus and
  the themes are Chromium's emulations.
- The rest of the page, by mouse, finger and keys. Tests read back its words and figures, and a few
  of the canvas's pixels, but hear no sound.

Random games, previews, edits, verdicts and drafts made from games are also compared with a second
model of the rules, which has no walls or junctions.

## The code

It's all in site/src. The scripts in test/ drive the built page in Chromium, for what a page test
can't do.

| Part | Files |
|-|-|
| The rules | walls, mesh, rewiring, foam, leaks, turn, goal |
| Their lemmas | corners, flatness, proofs/* |
| The puzzles | plan, puzzles, blowing, search |
| Made puzzles | limits, draft, edits, verdict, link |
| The geometry | point, rect, curve, layout, netting, relax, lopsided, faithful, sketch, shape, aiming |
| What's shown | forecast, words, plates, arrows, overlay, colors, sparks, ink, paint and paint_* |
| The state | game, scene, hints, address, progress, keys, sound, workshop, judge, bench_keys |
| The views | app, stage, panel, message, picker, help, emblems, bench, bench_stage |

The page uses Stet's look, icons, dialog, tabs, tooltips, shortcuts and extra/undo. It leaves out
toasts, since its messages describe the position and have to stay for as long as that does, and on a
phone a toast would cover the workshop's buttons. The list of puzzles is a grid of links with nothing
to sort, so it isn't an extra/data_table. The workshop's choices are a few plain letters or numbers,
so they're the browser's own selects, and not menus or a combobox.
