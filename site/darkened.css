/*
 * A browser that darkens every site leaves alone a page whose color scheme says `only`. But Chromium
 * ignores that if the device prefers light. It then darkens each pale background, lightens dark type
 * and the ink of small drawings, and dims borders. These rules apply in just that case, and paint the
 * same colors by means that it doesn't touch. test/dark_mode.py compares the result with the original.
 */

/* The body asks for the light scheme, so this is black only if the browser has overruled it. */
@property --scheme { syntax: "<color>"; inherits: true; initial-value: white }

body { color-scheme: only light }

@media (prefers-color-scheme: light) {
  body { --scheme: light-dark(white, black) }
}

body > *,
body > .dark { color-scheme: only dark }

@container style(--scheme: black) {
  /* A border's image is left alone. The mask rounds its corners. */
  .stationery {
    position: relative;
    isolation: isolate;
  }

  .stationery::before,
  .paper::after {
    content: "";
    position: absolute;
    inset: 0;
    z-index: -1;
    border-image: var(--face) 0 fill;
    border-radius: inherit;
    mask: linear-gradient(black, black);
  }

  .paper::after { --face: var(--folds) }

  /* So is the shadow of type. */
  .stationery,
  button {
    -webkit-text-fill-color: transparent;
    text-shadow: 0 0;
  }

  .stationery svg { text-shadow: none }

  /* So is a pale stroke, so the ink is drawn as its negative, and turned back. */
  .passage path { stroke: rgb(from currentColor calc(255 - r) calc(255 - g) calc(255 - b)) }

  .passage svg:not(.smudged),
  .passage .smudged path { filter: invert(1) }

  /* The lines that would be dimmed or lost. */
  [role="tab"][aria-selected="true"] {
    border-image: linear-gradient(to top, currentColor 2px, transparent 0) 0 fill;
  }

  button.open-glass:not(:focus-visible) {
    outline: 1px solid var(--brass);
    outline-offset: -1px;
  }

  dialog .pane:has(:focus-visible) { outline-color: var(--lamp) }
}
