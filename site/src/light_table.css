.glass {
  padding-bottom: 0.5rem;
  border-radius: 0.6rem;
  background: radial-gradient(farthest-corner, #fffef9 45%, #f3e8cd);
  box-shadow: 0 0 2.2rem #f2c5722e;
  color: var(--pencil);
}

svg {
  display: block;
  width: 100%;
  overflow: visible;
}

.genuine { color: #2b4aa6 }
.questioned { color: var(--red-ink) }
.innocent .questioned { color: var(--green-ink) }

text {
  fill: currentColor;
  font-size: 15px;
  font-style: italic;
  text-anchor: middle;
}

.baseline {
  stroke: #6f604955;
  stroke-dasharray: 2 4;
}

/* The part that shows the habit is inked fully, and the rest of the letter is faint. */
.whole,
.telling {
  fill: none;
  stroke: currentColor;
  stroke-width: var(--nib);
  stroke-linecap: round;
  stroke-linejoin: round;
}

.whole { stroke-opacity: calc(var(--opacity) * 0.3) }

.telling {
  stroke-opacity: var(--opacity);
  stroke-width: calc(var(--nib) * 1.25);
}

.together { animation: slide 600ms ease-in-out 300ms backwards }

@keyframes slide {
  from { translate: var(--from) 0; opacity: 0 }
  15% { opacity: 1 }
}

.gauge { margin-top: 0.25rem }

.ruler {
  stroke: #6f604988;
  stroke-width: 0.25;
}

.gauge rect {
  fill: currentColor;
  opacity: 0.16;
}

.gauge line {
  stroke: currentColor;
  stroke-width: 0.45;
  stroke-linecap: round;
}

.figures {
  display: flex;
  flex-wrap: wrap;
  justify-content: space-between;
  gap: 0 1rem;
  padding: 0.25rem 0.75rem 0;
  font-size: 0.88rem;
}
