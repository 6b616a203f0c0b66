.cards {
  display: grid;
  grid-template-columns: repeat(3, minmax(0, 1fr));
  gap: 0.55rem;
}

.cards button {
  --faded: 0.42;
  --stock: #e9dfca;
  position: relative;
  display: grid;
  justify-items: center;
  gap: 0;
  padding: 0.55rem 0 0.35rem;
  border-radius: 0.3rem;
  background: var(--stock);
  color: var(--ink);
  font-size: 0.82rem;
  transition: translate 150ms, background-color 150ms, box-shadow 150ms;
}

.cards button:hover { --stock: var(--paper) }

.cards button[aria-pressed="true"] {
  --stock: #fff7dc;
  box-shadow: 0 0 0 3px var(--lamp), 0 0 1.4rem #f2c57288;
  translate: 0 -2px;
}

.cards button.copied { --stock: #aaa6b6 }

.title {
  color: #43392a;
  font-size: 0.92rem;
}

.ribbon {
  position: absolute;
  top: 0.3rem;
  right: -0.2rem;
  padding: 0 0.4rem;
  background: var(--red-ink);
  color: white;
  font-size: 0.75rem;
  letter-spacing: 0.06em;
  rotate: 8deg;
}

.panel .hint {
  min-height: 2.7em;
  color: var(--moonlight);
  font-style: italic;
}

.open-glass {
  border: 1px solid var(--brass);
  background: var(--panel);
  color: var(--lamp);
}

.open-glass:hover { background: var(--muted) }

@media (max-width: 60rem) {
  .cards {
    grid-template-columns: repeat(6, minmax(0, 1fr));
    gap: 0.3rem;
  }

  .cards button { font-size: min(12px, 1.9vw) }
  .title { font-size: min(0.92rem, 3.2vw) }
  .ribbon { top: -0.4rem; font-size: 0.65rem }
}
