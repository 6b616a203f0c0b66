.panel .summary { color: var(--moonlight) }

.note,
.last-word {
  --pace: 16ms;
  font-size: clamp(1em, 2.4cqw, 1.25em);
}

.last-word {
  --wait: 3s;
  padding: 1em 0.5em;
}

.confession,
.last-word { color: var(--red-ink) }
