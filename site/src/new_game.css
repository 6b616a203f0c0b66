.neighbors {
  display: grid;
  gap: 0.5rem;
}

.neighbors button {
  display: grid;
  justify-content: start;
  gap: 0;
  height: auto;
  padding: 0.55rem 0.9rem;
  border-color: var(--edge);
  background: var(--muted);
  text-align: start;
  white-space: normal;
}

.neighbors button:hover { border-color: var(--lamp) }

strong {
  color: var(--lamp);
  font-size: 1.1rem;
  font-weight: 400;
}

small {
  color: var(--haze);
  font-size: 0.92rem;
}

.link {
  margin-left: auto;
  font-size: inherit;
}
