/* The drawing is laid over its box, so that every pane's is the same size whatever is in it. */
.enlargement {
  position: relative;
  display: grid;
  place-items: center;
}

svg {
  --opacity: 1.4;
  position: absolute;
  inset: 0;
  width: 100%;
  height: 100%;
  color: var(--ink);
}

/*
 * A sheet of tracing paper, a little askew, with Silas's characters on it in orange pencil.
 * color_settings.css paints the sheet.
 */
.traced::before {
  content: "";
  position: absolute;
  inset: 0.25rem 0.2rem 0.4rem;
  box-shadow: 0 1px 3px #6b4a1455;
  rotate: -0.8deg;
  animation: lay 300ms ease-out;
}

.tracing { color: var(--tracing-pencil) }

@keyframes lay {
  from { translate: 0 -0.6rem; opacity: 0 }
}

.baseline {
  stroke: #6f604988;
  stroke-width: 0.7;
  stroke-dasharray: 2 3;
}

.absent {
  position: relative;
  color: var(--pencil);
  font-style: italic;
}
