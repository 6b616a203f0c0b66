.panel .left { color: var(--moonlight) }

figure {
  margin: 0;
  padding: 0.5em 0.5em 0;
  font-size: clamp(1em, 2.9cqw, 1.5em);
}

figcaption {
  margin: 0;
  color: var(--pencil);
  font-size: 0.92rem;
  font-style: italic;
}

.model {
  margin-bottom: 0.4em;
  border-bottom: 1px dashed #6f604977;
}

/* The ink goes from the forger's red to Silas's blue. */
.attempt {
  --wait: calc(300ms + var(--attempt) * 600ms);
  --pace: 22ms;
  color: color-mix(in oklab, var(--red-ink), var(--ink) calc(var(--attempt) * 33%));
}
