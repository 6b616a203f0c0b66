.score {
  display: flex;
  align-items: center;
  gap: 0.75rem;
  color: var(--haze);
  font-size: 0.92rem;
}

.hearts {
  display: flex;
  gap: 0.15rem;
  color: var(--rose);
  font-size: 1.15rem;
  line-height: 1;
}

.hearts :global(svg) { fill: currentColor }
.lost { color: #8b88a8 }
.lost :global(svg) { fill: none }
