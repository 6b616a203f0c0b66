/*
 * All that the page does about the browser's color settings is in this file: what a surface declares,
 * and then automatic dark mode and forced colors. The views' own sheets come later, so a rule here
 * says !important where it has to overrule one of theirs.
 */

/*
 * Stationery
 *
 * A surface that's pale, or that turns pale, has the class `stationery`, which paints it and lets it
 * keep its colors under both settings. It's cream unless it sets one of these in place of `background`,
 * which automatic dark mode would darken:
 *
 *   --stock   a flat color, as the habits' buttons and Trace have
 *   --face    a gradient, as the paper, the panes and the light table have
 *
 * The paper alone also has --folds, which lie over its face.
 */

.stationery {
  --stock: var(--paper);
  background: var(--face, var(--stock));
}

.paper { background: var(--folds), var(--face) var(--stock) }

/*
 * Automatic dark mode
 *
 * A browser that darkens every site leaves alone a page whose color scheme says `only`. But Chromium
 * ignores that if the device prefers light. It then darkens each pale background, lightens dark type
 * and the ink of small drawings, and dims borders. The @container rules apply in just that case, and
 * paint the same colors by means that it doesn't touch. test/dark_mode.py compares the result with
 * the original.
 */

/* The body asks for the light scheme, so this is black only if the browser has overruled it. */
@property --scheme { syntax: "<color>"; inherits: true; initial-value: white }

body { color-scheme: only light }

@media (prefers-color-scheme: light) {
  body { --scheme: light-dark(white, black) }
}

body > *,
body > .dark { color-scheme: only dark }

.paper { color-scheme: only light }

/* These two are always painted this way. The glass's rim is its background showing through. */
.glass {
  border: solid transparent;
  background: var(--lining) padding-box, var(--brass);
}

/* Unlike a background, a border's image is left alone. */
.traced::before { border-image: linear-gradient(var(--tracing-paper), var(--tracing-paper)) 0 fill }

@container style(--scheme: black) {
  /* So stationery is painted again as one. The mask rounds its corners. */
  .stationery {
    position: relative;
    isolation: isolate;
  }

  .stationery::before,
  .paper::after {
    content: "";
    position: absolute;
    inset: 0;
    z-index: -1;
    border-image: var(--face, linear-gradient(var(--stock), var(--stock))) 0 fill;
    border-radius: inherit;
    mask: linear-gradient(black, black);
  }

  .paper::after { --face: var(--folds) }

  /* The shadow of type is left alone too. */
  .stationery,
  button {
    -webkit-text-fill-color: transparent;
    text-shadow: 0 0;
  }

  .stationery svg { text-shadow: none }

  /* So is a pale stroke, so the ink is drawn as its negative, and turned back. */
  .passage path { stroke: rgb(from currentColor calc(255 - r) calc(255 - g) calc(255 - b)) }

  .passage svg:not(.smudged),
  .passage .smudged path { filter: invert(1) }

  /* The lines that would be dimmed or lost. */
  [role="tab"][aria-selected="true"] {
    border-image: linear-gradient(to top, currentColor 2px, transparent 0) 0 fill;
  }

  button.open-glass:not(:focus-visible) {
    outline: 1px solid var(--brass);
    outline-offset: -1px;
  }

  dialog .pane:has(:focus-visible) { outline-color: var(--lamp) }
}

/*
 * Forced colors
 *
 * A contrast theme would recolor stationery and not its ink, so both keep their own colors, and the
 * rest follows the theme. test/forced_colors.py checks that everything can still be seen.
 */

@media (forced-colors: active) {
  .stationery { forced-color-adjust: none }

  /* Its rings lie on the theme's background, so they take the theme's colors. */
  .stationery:is([aria-pressed="true"], :has(> :checked)) {
    box-shadow: 0 0 0 4px Highlight !important;
  }

  main .stationery:is(:focus-visible, :has(> :focus-visible)) {
    outline: 2px solid CanvasText;
    outline-offset: 5px;
  }

  /* A marked line's ring lies on the paper. */
  .postscript:has(:enabled:checked) { box-shadow: inset 0 0 0 2px var(--red-ink) }

  /* Faded ink is darker, on the paper and in a lifted character. */
  .faded .ink { stroke-opacity: 0.7 !important }
  .whole { stroke-opacity: calc(var(--opacity) * 0.5) !important }

  /* A theme leaves an icon's own color alone, and this one's is too pale for a light theme. */
  .sheets:not(.lost) svg { color: inherit !important }
}
