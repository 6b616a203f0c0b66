/*
 * Whatever holds a lifted character sets its `color` and these two variables. They're declared as
 * numbers so that its flight to the light table can ease them.
 */

/* The pen's width, in the alphabet's units. Divide it by the zoom for a line that isn't magnified. */
@property --nib { syntax: "<number>"; inherits: true; initial-value: 1 }

/* How strong the habit's part is. Above 1, that's solid, and only the rest grows stronger. */
@property --opacity { syntax: "<number>"; inherits: true; initial-value: 1 }

/* The part that shows the habit is inked fully, and the rest of the character is faint. */
.whole,
.telling {
  fill: none;
  stroke: currentColor;
  stroke-width: var(--nib);
  stroke-linecap: round;
  stroke-linejoin: round;
}

.whole { stroke-opacity: calc(var(--opacity) * 0.3) }

.telling {
  stroke-opacity: var(--opacity);
  stroke-width: calc(var(--nib) * 1.25);
}
