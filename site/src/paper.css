form {
  display: block;
  max-width: none;
}

.judged { --faded: 0.5 }

fieldset {
  display: block;
  min-width: 0;
  margin: 0;
  padding: 0;
  border: 0;
}

.postscript {
  --wait: 1.3s;
  --pace: 18ms;
  display: grid;
  grid-template-columns: auto minmax(0, 1fr);
  align-items: start;
  gap: 1.1em;
  padding: 0.3em 0.5em 0;
  border-radius: 1em 0.6em 1.2em 0.5em;
  color: inherit;
  font-size: inherit;
  opacity: 1;
  transition: background-color 150ms, color 400ms;
}

/* The keys scroll a line clear of the Accuse bar, which sticks to the bottom of the window. */
.postscript :global(input) { scroll-margin-bottom: 6rem }

.postscript :global(.numeral) {
  display: grid;
  place-items: center;
  width: 1.6em;
  height: 1.6em;
  margin-top: 0.9em;
  border: 1px solid var(--ring);
  font-size: 1.25em;
  line-height: 1;
}

.postscript :global(:checked + .numeral) { border-color: transparent }

.postscript:has(:global(:enabled:hover)) { background: #d9a84022 }
.postscript:has(:global(:enabled:checked)) { background: #edb94352 }
.postscript:has(:global(:focus-visible)) { outline: 2px solid var(--pencil) }

.forged { color: var(--red-ink) }
.cleared { --mark: var(--green-ink); color: var(--green-ink) }

/* A stamp wraps as one more word would, so it never lands on the handwriting. */
.line {
  display: flex;
  flex-wrap: wrap;
  align-items: center;
}

.line:has(.stamp) :global(.passage),
.line:has(.stamp) :global(.paragraph) { display: contents }

.stamp {
  margin: 0.5em -2.2cqw 1em auto;
  padding: 0.1em 0.5em;
  border: 3px double;
  border-radius: 4px;
  color: inherit;
  font-size: 1.15em;
  letter-spacing: 0.14em;
  text-transform: uppercase;
  rotate: -7deg;
  animation: stamp 260ms ease-in;
}

/* Its right edge stays put, since a phone widens the page for anything that sticks out. */
@keyframes stamp {
  from { scale: 2.6; translate: -80% 0; opacity: 0 }
}

.bar {
  gap: 1rem;
  margin: 0.4rem 0 0;
  padding: 0.5rem 0.75rem;
  border-radius: 0.6rem;
}

/* The button follows a marked line down a small screen. */
.bar.ready {
  position: sticky;
  bottom: 0.4rem;
  z-index: 2;
  background: var(--panel);
}
