.picker { width: 48rem }
header p { color: var(--gold) }

nav { display: grid; grid-template-columns: repeat(auto-fill, minmax(8rem, 1fr)); gap: 0.5rem }

nav a {
  --emblem-size: 2.75rem;
  display: grid;
  place-items: center;
  gap: 0.35rem;
  padding: 0.75rem 0.25rem;
  border: 1px solid var(--glass-edge);
  border-radius: var(--radius);
  background: var(--glass);
  color: inherit;
  font-size: 0.8rem;
  text-align: center;
  text-decoration: none;
}

nav a:hover { background: var(--glass-edge) }
nav a[aria-current] { border-color: var(--gold) }

/* A contrast theme has no gold, so a thick edge marks the card, and the padding makes room for it. */
@media (forced-colors: active) {
  nav a[aria-current] { padding: calc(0.75rem - 3px) calc(0.25rem - 3px); border: 4px solid Highlight }
}

.refusal { color: #ffb3a1 }

/* The scroll follows the buttons, so that a refusal doesn't slide another one under the finger. */
nav { overflow-anchor: none }
