/* The glass has a brass rim. It takes the window's height, and the panes share what's left of it. */
.glass {
  /* color_settings.css paints this and the rim. */
  --lining: radial-gradient(farthest-corner at 50% 0, #3a2d50, var(--panel) 70%);
  display: grid;
  grid-template: auto auto auto 1fr / minmax(0, 1fr);
  gap: 0.6rem;
  width: min(66rem, 100vw - 2rem);
  max-width: none;
  height: min(45rem, 100dvh - 2rem);
  max-height: none;
  margin: auto;
  padding: 0.9rem 1.25rem 1.1rem;
  border-width: 3px;
  border-radius: 1.4rem;
  box-shadow: 0 0 0 1px #5d431c, inset 0 0 0 1px #f7dfa655, 0 1.5rem 4rem #000c;
  color: var(--moonlight);
}

header {
  display: flex;
  align-items: center;
  justify-content: space-between;
  margin: 0;
}

h2 {
  display: flex;
  align-items: center;
  gap: 0.5rem;
  margin: 0;
  font-size: 1.3rem;
  font-weight: 400;
  letter-spacing: 0;
}

h2 :global(svg) { color: var(--lamp) }

/* The habits are small copies of the notebook's cards. */
.habits {
  display: flex;
  justify-self: center;
  gap: 0.3rem;
  width: min(36rem, 100%);
  margin: 0.3rem 0 0;
}

.habit {
  --stock: var(--muted);
  flex: auto;
  width: auto;
  padding: 0.45rem 0.2rem;
  font-size: min(1rem, 3.9vw);
  line-height: 1.25;
  text-align: center;
}

.habit:hover:not([aria-pressed="true"]) { --stock: var(--edge) }
.habit.copied { color: var(--haze) }

.habit[aria-pressed="true"] {
  box-shadow: 0 0 0 2px var(--lamp);
  color: #43392a;
}

.habit :global(.ribbon) {
  top: -0.45rem;
  right: 0;
  padding: 0 0.3rem;
  font-size: 0.65rem;
}

.characters {
  justify-self: center;
  margin: 0;
}

.characters button {
  min-width: 2.6rem;
  padding-inline: 0.5rem;
  font-size: 1.15rem;
}

.characters [aria-pressed="true"] {
  background: var(--lamp);
  color: var(--night);
}

form {
  display: grid;
  grid-template: 1fr auto / minmax(0, 1fr);
  gap: 0.7rem;
  max-width: none;
  margin: 0;
}

/* In a window that's too short for this, the glass scrolls. */
fieldset {
  display: grid;
  grid-template: repeat(2, minmax(7.5rem, 1fr)) / repeat(3, minmax(0, 1fr));
  gap: 0.7rem;
  min-width: 0;
  margin: 0;
  padding: 0;
  border: 0;
}

.pane {
  --face: radial-gradient(farthest-corner, #fffaee 45%, #ecd9b0);
  position: relative;
  display: grid;
  grid-template: auto 1fr / minmax(0, 1fr);
  align-items: stretch;
  gap: 0;
  margin: 0;
  border-radius: 0.7rem;
  color: var(--pencil);
  font-size: 1rem;
  font-weight: 400;
}

.caption {
  padding: 0.25rem 0.6rem 0;
  font-size: 0.92rem;
  font-style: italic;
  line-height: 1.25rem;
}

.of-note .caption { color: var(--ink) }

/* Its ring is a shadow, so the caption is no taller than the note's. */
.caption :global(.numeral) {
  display: inline-block;
  width: 1.25rem;
  box-shadow: inset 0 0 0 1px var(--ring);
  font-style: normal;
  text-align: center;
}

.pane:has(:global(input:hover)) { box-shadow: 0 0 0 2px var(--brass) }

.pane:has(:global(input:checked)) {
  --face: radial-gradient(farthest-corner, #fff3cd 45%, #f2d28a);
  box-shadow: 0 0 0 3px var(--rose);
}

.pane:has(:global(:focus-visible)) {
  outline: 2px solid var(--moonlight);
  outline-offset: 3px;
}

.bar {
  gap: 0.75rem;
  margin: 0;
  padding: 0;
}

.trace:enabled {
  --stock: #f3f0e8;
  color: #8f3d00;
}

.trace:enabled:hover { --stock: white }

/* When it's disabled it gives a reason, which has to be easy to read. */
.trace:disabled {
  background: none;
  color: var(--haze);
  box-shadow: inset 0 0 0 1px var(--edge);
  opacity: 1;
}

#sheets-left {
  margin-right: auto;
  outline: none;
  font-size: 0.92rem;
  line-height: 1.1;
}

/* On a phone it fills the window, since two characters need all of half its width. */
@media (max-width: 40rem) {
  .glass {
    gap: 0.45rem;
    width: 100vw;
    height: 100dvh;
    padding: 0.4rem 6px 0.5rem;
    border-width: 3px 0;
    border-radius: 0;
  }

  header { padding-inline: 0.3rem }
  h2 { font-size: 1.15rem }
  .bar { gap: 0.5rem }
  .bar :global(button) { min-width: min(8.25rem, 35vw); padding-inline: 0.4rem }

  form { gap: 0.45rem }

  fieldset {
    grid-template: repeat(3, minmax(7.5rem, 1fr)) / repeat(2, minmax(0, 1fr));
    gap: 6px;
  }
}
