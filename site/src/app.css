main {
  display: grid;
  grid-template: "header desk" auto "panel desk" 1fr / minmax(22rem, 27rem) minmax(0, 1fr);
  gap: 0.75rem 2rem;
  max-width: 88rem;
  min-height: 100dvh;
  margin: 0 auto;
  padding: 1.1rem 1.75rem;
  background: none;
  color: inherit;
}

header { grid-area: header }

h1 {
  margin: 0;
  font-size: 1.85rem;
  font-weight: 400;
  line-height: 1.15;
}

h1 em { color: var(--lamp) }

@media (max-width: 60rem) {
  main {
    grid-template: "header" "panel" "desk" 1fr / minmax(0, 1fr);
    max-width: 46rem;
    padding: 0.9rem 0.6rem;
  }

  /* The verdict comes under the letter, where the Accuse button was. */
  main.judged { grid-template-areas: "header" "desk" "panel" }

  h1 { font-size: min(1.85rem, 7vw) }
}
