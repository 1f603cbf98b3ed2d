.help { width: 36rem }
strong { color: var(--gold) }
ol, ul { display: grid; grid-template-columns: minmax(0, 1fr); gap: 0.6rem }
ol { margin-block: 0.9rem; padding-inline-start: 1.4rem }
.preview { margin-block-end: 0.9rem }
details ul, details p { margin-block: 0.5rem; color: var(--quiet) }

.ladder {
  --emblem-size: min(2.9rem, 7.5vw);
  display: flex;
  align-items: center;
  justify-content: space-between;
  margin-top: 0.6rem;
}

.ladder > :global(svg) { flex: 0 1 auto; min-width: 0 }
.rung { display: grid; place-items: center }
.rung > :global(*) { grid-area: 1 / 1 }
