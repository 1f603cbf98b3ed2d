.heading { grid-area: brief; display: grid; justify-items: start; gap: 0.6rem; margin-block: 1.75rem 1rem }
.heading h2 { font-size: 2.75rem; line-height: 1.1 }
.heading label { width: 100% }
.browse { flex: none; border-radius: 2rem }

label { display: flex; align-items: center; gap: 0.4rem; min-width: 0; margin: 0; white-space: nowrap }
label, .fields span { color: var(--quiet); font-size: inherit; font-weight: normal }
.heading input { flex: 1; min-width: 0 }

.bench { grid-area: controls; display: grid; grid-template-columns: minmax(0, 1fr); gap: 0.75rem; align-content: start }

/* Room is reserved, so that the tools stay put as the words change. */
.report {
  display: grid;
  align-content: center;
  min-height: calc(4 * 1.3em + 1rem);
  padding: 0.25rem 0.75rem;
  border: 1px solid var(--glass-edge);
  border-radius: 1rem;
  background: var(--glass);
  line-height: 1.3;
}

.verdict { font-weight: 600 }
.verdict.shareable { color: #8ff0bd }
.notice, .tip { color: var(--quiet) }
.notice.refusal { color: #ffb3a1 }

.bench :global([role=tablist]) { margin: 0 }
.bench :global([role=tab]) { flex: 1; justify-content: center }
.bench :global(.tool) { display: grid; gap: 0.4rem; align-content: center; min-height: 5.5rem; margin: 0; padding: 0 }

.fields { display: flex; align-items: center; gap: 0.4rem }
.fields > label:first-child { margin-inline-end: auto }
.fields input { width: 3.75rem; text-align: center }

/* The browser's own arrow is narrower than the look's, so four of these fit in a phone's column. */
.fields select { width: auto; padding-inline: 0.25rem 0; background-image: none; appearance: auto }

.buttons { display: flex; gap: 0.5rem }
.buttons > * { flex: auto; min-height: 2.75rem }
button:not(.primary) { border-color: var(--glass-edge); background: var(--glass) }
button:not(.primary):hover:enabled { background: var(--glass-edge) }

@media (max-width: 56rem), (orientation: portrait), (max-height: 42rem) {
  .heading { display: flex; flex-direction: row-reverse; align-items: center; margin-block: 0 0.25rem }
  .heading h2 { display: none }
  .heading, .bench { font-size: 0.8125rem }
  .bench, .fields, .fields label { gap: 0.25rem }
  .report { min-height: calc(4 * 1.3em + 0.5rem); padding: 0.15rem 0.5rem }
  .bench :global(.tool) { gap: 0.25rem; min-height: 4.75rem }
  .browse, .buttons > * { padding: 0 0.6rem; font-size: 0.85rem }
  button, .buttons > *, input, select, .bench :global([role=tab]) { height: 2.25rem; min-height: 0; padding-block: 0 }
}
