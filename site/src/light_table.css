.light-table {
  --face: radial-gradient(farthest-corner, #fffef9 45%, #f3e8cd);
  position: relative;
  z-index: 2;
  pointer-events: none;
  padding-bottom: 0.5rem;
  border-radius: 0.6rem;
  box-shadow: 0 0 2.2rem #f2c5722e;
  color: var(--pencil);
}

svg {
  display: block;
  width: 100%;
  overflow: visible;
}

.light-table :global(.genuine) { color: #2b4aa6 }
.light-table :global(.questioned) { color: var(--red-ink) }
.light-table.innocent :global(.questioned) { color: var(--green-ink) }

text {
  fill: currentColor;
  font-size: 15px;
  font-style: italic;
  text-anchor: middle;
}

.baseline {
  stroke: #6f604955;
  stroke-dasharray: 2 4;
}

.flying { animation: fly 800ms cubic-bezier(0.55, 0, 0.25, 1) var(--delay) backwards }
.together { animation: slide 450ms ease-in-out 950ms backwards }

/* A character swells as it comes off the paper, and its ink thins as it crosses to the table. */
@keyframes fly {
  from {
    --opacity: 3;
    --nib: 1.7;
    translate: var(--x) var(--y);
    scale: var(--size);
  }

  25% {
    --opacity: 3;
    translate: var(--x) calc(var(--y) - 8px);
    scale: calc(var(--size) * 1.6);
  }
}

@keyframes slide {
  from { translate: var(--from) 0; opacity: 0 }
  15% { opacity: 1 }
}
