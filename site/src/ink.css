.passage {
  display: block;
}

.paragraph {
  display: flex;
  flex-wrap: wrap;
}

svg {
  position: relative;
  flex: none;
  height: 4.6em;
  max-width: none;
  overflow: visible;
}

path {
  fill: none;
  stroke: currentColor;
  stroke-width: 1.7;
  stroke-linecap: round;
  stroke-linejoin: round;
}

.faded .ink { stroke-opacity: var(--faded, 0.33) }
.lit { stroke-width: 2.1 }

/* The ink has run into a wash. It only tints what it lies over, so it hides no other word. */
.smudged {
  filter: blur(0.34em) saturate(2) brightness(1.7);
  opacity: 0.55;
  mix-blend-mode: multiply;
}

.smudged .ink { stroke-width: 4 }

/* The pen writes each character in turn, starting after --wait. */
.ink {
  animation: write 140ms linear calc(var(--wait, 0ms) + var(--turn) * var(--pace, 9ms)) backwards;
}

@keyframes write {
  from { stroke-dasharray: 0 1; opacity: 0 }
  1% { opacity: 1 }
  to { stroke-dasharray: 1 1 }
}
