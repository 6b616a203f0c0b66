.cards {
  display: grid;
  grid-template-columns: repeat(3, minmax(0, 1fr));
  gap: 0.55rem;
}

.habit {
  --faded: 0.42;
  --stock: #e9dfca;
  display: grid;
  justify-items: center;
  gap: 0;
  padding: 0.55rem 0 0.35rem;
  color: var(--ink);
  font-size: 0.82rem;
  transition: translate 150ms, background-color 150ms, box-shadow 150ms;
}

.habit:hover:not([aria-pressed="true"], .copied) { --stock: var(--paper) }

.habit[aria-pressed="true"] {
  box-shadow: 0 0 0 3px var(--lamp), 0 0 1.4rem #f2c57288;
  translate: 0 -2px;
}

/* A copied card is gray even when it's picked. */
.habit.copied { --stock: #aaa6b6 }

.habit :global(.title) {
  color: #43392a;
  font-size: 0.92rem;
}

.habit :global(.ribbon) {
  top: 0.3rem;
  right: -0.2rem;
  padding: 0 0.4rem;
  font-size: 0.75rem;
}

.panel .hint {
  min-height: 2.7em;
  color: var(--moonlight);
  font-style: italic;
}

.open-glass {
  border: 1px solid var(--brass);
  background: var(--panel);
  color: var(--lamp);
}

.open-glass:hover { background: var(--muted) }

@media (max-width: 60rem) {
  .cards {
    grid-template-columns: repeat(6, minmax(0, 1fr));
    gap: 0.3rem;
  }

  .habit { font-size: min(12px, 1.9vw) }
  .habit :global(.title) { font-size: min(0.92rem, 3.2vw) }
  .habit :global(.ribbon) { top: -0.4rem; font-size: 0.65rem }
}
