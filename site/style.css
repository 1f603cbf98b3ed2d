@import "stet/look";

@palette { color: #6fd3f2; gray: cool }

:root {
  --radius: 12px;
  --font-size: 15px;
  --font-sans: ui-rounded, system-ui, sans-serif;
  --font-heading: "Iowan Old Style", Palatino, Georgia, "Liberation Serif", serif;
  --quiet: #aab4d4;
  --gold: #ffd479;
  --glass: rgb(255 255 255 / 0.05);
  --glass-edge: rgb(255 255 255 / 0.12);
}

h1, h2 { margin: 0; font-family: var(--font-heading); font-weight: 500 }
p { margin: 0 }

/* The foam is as large as the window allows, and everything else goes in a column beside it. */
.game {
  --edge: 1rem;
  --column: 23rem;
  --stage-size: max(18rem, 100dvh - 2 * var(--edge));
  display: grid;
  grid-template:
    "stage ." 1fr
    "stage masthead"
    "stage brief"
    "stage controls"
    "stage ." 1fr
    / minmax(0, var(--stage-size)) var(--column);
  justify-content: center;
  column-gap: 2.5rem;
  min-height: 100dvh;
  padding: var(--edge) calc(1.5 * var(--edge));
  background:
    radial-gradient(60rem 44rem at 28% 40%, #1b2350, transparent),
    radial-gradient(40rem 30rem at 100% 100%, #26163d, transparent),
    #090c1d;
}

.masthead { grid-area: masthead; display: flex; align-items: center; gap: 0.25rem }
.masthead button:not(:hover) { background: none; color: var(--quiet) }
.masthead button svg { width: 1.25rem; height: 1.25rem }
.masthead h1 { flex: 1; font-size: 1.4rem; color: #f0b98a }

/* The window alone decides where the foam is, so it stays put however long the column grows. */
.stage {
  grid-area: stage;
  position: sticky;
  top: var(--edge);
  display: flex;
  align-items: center;
  height: var(--stage-size);
  -webkit-tap-highlight-color: transparent;
}

.stage.waiting { justify-content: center; min-height: 18rem; color: var(--quiet) }
.stage canvas { position: relative; display: block; width: 100%; aspect-ratio: 1; touch-action: manipulation }
.stage canvas.aiming { cursor: pointer }

/* The focus ring goes behind the canvas, so that it neither clips the handle nor crosses a label. */
.stage:has(:focus-visible)::before {
  content: "";
  position: absolute;
  width: 100%;
  aspect-ratio: 1;
  border-radius: 50%;
  outline: 2px dotted var(--ring);
  outline-offset: -0.25rem;
}

dialog { max-width: calc(100vw - 1.5rem); border: 1px solid var(--glass-edge); background: #131836 }
dialog header { display: flex; align-items: center; gap: 1rem }
dialog h2 { flex: 1; font-size: 1.9rem }

/* The look lets what's current or pressed keep its colors, but ours can be read only on a dark page. */
@media (forced-colors: active) {
  [aria-current], [aria-pressed] { forced-color-adjust: auto }
}

/* In a small window, the margins and the column give up room to the foam. */
@media (max-width: 56rem), (max-height: 28rem) {
  .game { --edge: 0.25rem; --column: clamp(18.5rem, 44vw, 23rem); column-gap: 1vw }
}

/* Upright, the foam goes between the goal and the buttons, and leaves room for the longest message. */
@media (max-width: 35rem), (orientation: portrait) {
  .game {
    grid-template: "masthead" "brief" "stage" "controls" 1fr / minmax(0, max(26rem, 100dvh - 26rem));
    padding: 0.25rem 0.75rem;
  }

  .game.made { --rest: 21.5rem }
  .game.workshop { --rest: 21.25rem }

  .stage {
    position: relative;
    top: 0;
    justify-self: center;
    width: min(100%, max(18rem, 100dvh - var(--rest, 19rem)));
    height: auto;
  }
}

@media (max-height: 28rem) {
  .masthead h1 { font-size: 1.1rem }
  .masthead button { height: 2.25rem; min-height: 0 }
}
