/* The drawing is laid over its box, so that every pane's is the same size whatever is in it. */
.enlargement {
  position: relative;
  display: grid;
  place-items: center;
}

svg {
  --opacity: 1.4;
  position: absolute;
  inset: 0;
  width: 100%;
  height: 100%;
  color: var(--ink);
}

.baseline {
  stroke: #6f604988;
  stroke-width: 0.7;
  stroke-dasharray: 2 3;
}

.absent {
  color: var(--pencil);
  font-style: italic;
}
