.brief { grid-area: brief; display: grid; gap: 1rem; margin-block: 1.75rem 1rem }
.brief header { display: grid; justify-items: start; gap: 0.6rem }
.browse { border-radius: 2rem }
.brief h2 { font-size: 2.75rem; line-height: 1.1 }

.goal {
  --emblem-size: 3.5rem;
  display: flex;
  align-items: center;
  gap: 1rem;
  min-height: 7.5rem;
  padding: 0.9rem 1rem;
  border: 1px solid var(--glass-edge);
  border-radius: 1rem;
  background: var(--glass);
}

.goal ul { flex: 1; display: grid; gap: 0.6rem; margin: 0; padding: 0; list-style: none }
.goal li { display: grid; gap: 0.15rem; margin: 0; line-height: 1.3 }
.goal small { display: flex; align-items: center; gap: 0.3em; color: var(--quiet) }
.goal .met small { color: #8ff0bd }

.controls { grid-area: controls; display: grid; gap: 1rem; align-content: start }

.buttons { display: flex; gap: 0.5rem }
.buttons > * { flex: 1; min-height: 2.75rem }
button:not(.primary) { border-color: var(--glass-edge); background: var(--glass) }
button:not(.primary):hover:enabled { background: var(--glass-edge) }

.tally { display: flex; margin: 0.25rem 0 0; text-align: center }
.tally div { flex: 1 }
.tally div + div { border-inline-start: 1px solid var(--glass-edge) }
.tally dt { color: var(--quiet); font-size: 0.8rem }
.tally dd { margin: 0; font-size: 1.5rem; font-variant-numeric: tabular-nums }

@media (max-width: 56rem), (orientation: portrait), (max-height: 39rem) {
  .brief { gap: 0.25rem; margin-block: 0 0.25rem }
  .brief header { display: flex; flex-direction: row-reverse; align-items: center }
  .brief h2 { flex: 1; font-size: 1.6rem }
  .goal { --emblem-size: 2.5rem; gap: 0.75rem; min-height: 0; padding: 0.35rem 0.75rem }
  .goal ul { gap: 0.3rem; font-size: 0.85rem }
  .goal li { gap: 0 }
  .controls { --message-size: 0.875rem; gap: 0.5rem }
  .tally div { display: flex; align-items: baseline; justify-content: center; gap: 0.4rem }
  .tally dd { font-size: 1.1rem }
}

/* A phone that's held sideways has just the height for the whole column. */
@media (max-height: 28rem) {
  .brief h2 { font-size: 1.25rem }
  .goal { --emblem-size: 2rem; gap: 0.5rem; padding: 0.25rem 0.5rem }
  .goal ul { gap: 0.2rem; font-size: 0.8rem }
  .goal small { font-size: 0.75rem }
  .controls { --message-size: 0.8125rem; gap: 0.25rem }
  .browse, .buttons > * { min-height: 2.25rem; padding: 0 0.6rem; font-size: 0.85rem }
  .buttons > * { min-height: 2.5rem }
  .tally { margin: 0 }
  .tally div { flex: auto }
}

/* A made puzzle may have a long title with no spaces, a goal of three parts and a longer preview. */
.made h2 {
  max-height: 3.3em;
  overflow: hidden;
  font-size: 1.75rem;
  white-space: pre-wrap;
  overflow-wrap: anywhere;
}

@media (max-width: 56rem), (orientation: portrait), (max-height: 48rem) {
  .brief.made { gap: 0.25rem; margin-block: 0 0.25rem }
  .made header { display: flex; flex-direction: row-reverse; align-items: center; gap: 0.5rem }
  .made h2 { flex: 1; font-size: 1rem }
}

@media (max-width: 56rem), (orientation: portrait), (max-height: 39rem) {
  .made .goal :global(.emblems) { display: none }
  .made .goal ul { gap: 0.15rem; font-size: 0.8rem }
  .made .goal li { line-height: 1.2 }
  .made .goal small { font-size: 0.75rem }
}

@media (max-height: 28rem) {
  .made h2 { font-size: 0.9rem }
  .made .goal ul { font-size: 0.75rem }
}
