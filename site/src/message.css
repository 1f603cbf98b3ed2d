/* Four lines are reserved, so that the buttons stay put as the words change. */
.message {
  display: flex;
  align-items: center;
  gap: 1rem;
  min-height: calc(4 * 1.45em);
  font-size: var(--message-size, 1em);
  line-height: 1.45;
}

strong { color: var(--gold) }

.lost { color: #ffb3a1 }
.won { --star-size: 1.6rem }
.won strong { display: block }
