/* Several emblems share the room of one, two to a row. */
.emblems { display: flex; flex-wrap: wrap; place-content: center; width: var(--emblem-size); aspect-ratio: 1 }
.emblems svg { width: 50%; stroke-width: 0.09; stroke-linejoin: round }
.emblems svg:only-child { width: 100%; stroke-width: 0.06 }

.stars { display: inline-flex; gap: 0.1em; color: #ffffff38; font-size: var(--star-size, 0.85rem) }
.stars :global(svg) { width: 1em; height: 1em }
.stars .earned { color: var(--gold) }
.stars .earned :global(svg) { fill: currentColor }
