# Reviews

## 2027-01-08, at 9c2c818

One small bug was found. No wrong par, lost score, panic or false picture was seen.

### Bug: Copy link and Play hide a refusal, and go on without what was typed

- **Input.** Open puzzle 1, and choose "Make your own". Type "Happy birthday to Grandma", which has
  25 characters, as the title. Without pressing Enter, click or tap Copy link.
- **Right answer.** The maker can read "A title has 1 to 24 characters.", as happens after Enter.
  README.md says that an edit which would break a limit "changes nothing, and a message says why".
- **What it did.** The message is "The link is copied.", and the link is to a puzzle called "My
  foam". The typed title is gone from its field, and no reason is left on the screen. Play, in place
  of Copy link, opens "My foam" with no message, and there's none after Back either.
- It's the same by mouse and by finger, and for the other two fields. With 31 in Puffs, or 400 in
  Total air, Copy link says "The link is copied.", and the link has the earlier air or goal.

### For the owner to decide

- **"Make one from here" refuses many foams,** though the ticket names no exception. This is the
  README's open question, and its figures are right: 71 of 295 first pops, and 3,504 of 5,147 second
  pops. In puzzle 15 it's 28 of the 30 first pops, including the hint's A–G, and in puzzle 6 it's 11
  of 20.
- **A click on Copy link can do nothing.** In puzzle 12's workshop, type 14 in Puffs and go straight
  to Copy link. The edit is made, and the button is disabled by "Thinking…" before the click lands.
  It's soon enabled again, and the clipboard still holds what it did, which may be an earlier link.
- **Back can land on another puzzle.** On a first visit to the bare address, win with B–C, choose
  "Make your own", reload, and go Back. That shows puzzle 2. README.md allows it, but "Make one from
  here" returns to puzzle 1.
- **A draft's Undo is lost to a later draft.** Edit one, Play it, pop, "Make one from here", and go
  Back twice. The first draft is there, with Undo disabled, as README.md says.
- **Labels can be pushed off their bubbles** on the smallest phone, as README.md says. That was so in
  one of some 1,700 wild drafts, and in 6 of 7,600 with reduced motion. The first is below, where A's
  and L's are off center at 360 by 640, but can still be read.

      ?draft=x.3-4-5.any.any.A1_CLHD-B1_wGFCDE-C30_ADBFMGHJKL-D1_AHGEBC-E30_wBDG-F30_BGIMC-G30_wEDHCMIFB-H30_ALJCGD-I30_FGM-J30_CHLK-K30_LCJ-L30_ACKJH-M1_CFIG

### What was tried

All in Chromium, on the built page, unless it says otherwise.

- "Make one from here" 75 times at random, during a turn and after it, and again from the puzzles
  that it made. Air, sides, verdicts and which foams are refused all matched a new model of the
  rules. Hints won in par, and no score changed.
- Back, Forward and reloads between games and drafts, keys and Back with the list open, half-typed
  fields, 260 edits in nine seconds, and popping down to the last bubble.
- Scores from two tabs, and damaged ones. Odd, huge, reordered and garbled addresses. A dozen awkward
  titles through Copy link, and the widest titles and a refusal on a phone held either way.
- The drawing code by itself, through up to five pops of some 6,500 listed, fresh and made puzzles,
  and through 1,300 runs of quick edits. No settled picture was false, stuck or kinked.
- Blowing some 24,800 fresh foams, also by itself. Each makes a draft, and the slowest opens on the
  page in under two seconds.

## 2027-01-08, a second look, at bbb3827

This looked where the review above didn't: at play by real pointer and keys, at splits and removals,
and at the browser's own failures and settings. Two small bugs were found, both in what's shown. No
wrong par, hint, preview or edit was seen, and no panic. The code is as it was, so the bug above
still stands.

### Bug: the foam stays blank after the browser's graphics restart

- **Input.** In Chromium with an accelerated canvas, open puzzle 3 and let the foam come to rest.
  Then restart the graphics process, as a driver's reset would. It was done here by the DevTools
  command `Browser.crashGpuProcess`, with these flags:

      --use-gl=angle --use-angle=swiftshader --enable-unsafe-swiftshader --ignore-gpu-blocklist --enable-gpu-rasterization

- **Right answer.** The foam is shown again once the browser has restored the canvas. Nobody can see
  what to pop without it.
- **What it did.** The ring, bubbles and labels all vanished, with no message, and the canvas was
  still empty 30 seconds later. The goal and the buttons stayed. It's the same in the workshop.
- Nothing is lost. The picture came back on pointing at or tapping an unseen film, and in the
  workshop on choosing Split.

### Bug: in a light high-contrast theme, the current puzzle's name can't be read in the list

- **Input.** Emulate `forced-colors: active` with a light scheme, as in Windows's white contrast
  theme. Open puzzle 10, and then the list of puzzles.
- **Right answer.** "10. Staircase" and its stars can be read, as the other fourteen can.
- **What it did.** The name is #eef0f3 on white, and its unearned stars can't be seen at all. It's
  so for whichever puzzle is being played. The Sound button is faint too. A dark theme is fine.

### For the owner to decide

- **A stylus pops at its first tap,** as a mouse does. With one that can't hover there's no preview,
  though How to play says to "tap it once" for one.
- **The letter keys do nothing on a Russian keyboard layout.** N, H, Z and R were sent as that layout
  sends them, and Z as a Greek one does.
- **Text that's typed but not entered is dropped by Back or a reload,** with no warning. Type a title
  in the workshop, go Back and then Forward, and it's "My foam" again.
- **With storage blocked or full, the warning covers Undo, Restart and Next** at 360 by 640, until
  it's dismissed. With storage blocked, the next win after that gets no warning, though it isn't
  saved either.

### What was tried

All in Chromium, on the built page. The comparisons are with a new model of the rules, written from
README.md.

- 29 random games of the listed puzzles, by mouse and by finger, on past a loss, and with Undo in
  the middle of a turn. Some 1,000 previews, 219 pops and 81 hints matched, as did the films that
  were painted, including double ones. The model also finds the same fifteen pars.
- 176 splits, 108 removals and 32 Undos, by clicks and taps on the painted walls. Each gave the
  model's foam or was rightly refused, and the neighbors were clockwise on the screen.
- The shortest film of 61 lopsided made puzzles at 360 by 640. None was under 20 pixels, and a tap
  aimed at each.
- Double clicks and quick taps, a held Enter, Caps Lock and modifier keys, and keys in How to play,
  the tabs and the selects. A pop and an Undo while a hint was thinking, and odd numbers in Puffs.
- A tab frozen in the middle of a turn, a change of pixel density, large fonts, a window of 320 by
  256, and forty trips between a game and the workshop.
