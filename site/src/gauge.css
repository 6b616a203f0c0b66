.gauge {
  display: block;
  width: 100%;
  margin-top: 0.25rem;
}

.ruler {
  stroke: #6f604988;
  stroke-width: 0.25;
}

.gauge rect {
  fill: currentColor;
  opacity: 0.16;
}

.gauge line {
  stroke: currentColor;
  stroke-width: 0.45;
  stroke-linecap: round;
}

.figures {
  display: flex;
  flex-wrap: wrap;
  justify-content: space-between;
  gap: 0 1rem;
  padding: 0.25rem 0.75rem 0;
  font-size: 0.88rem;
}
