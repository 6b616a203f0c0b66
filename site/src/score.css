.score {
  display: flex;
  align-items: center;
  gap: 0.75rem;
  color: var(--haze);
  font-size: 0.92rem;
}

.hearts {
  display: flex;
  gap: 0.15rem;
  color: var(--rose);
  font-size: 1.15rem;
  line-height: 1;
}

.hearts :global(svg) { fill: currentColor }

.sheets {
  display: flex;
  align-items: center;
  gap: 0.2rem;
  white-space: nowrap;
}

.sheets:not(.lost) :global(svg) { color: var(--moonlight); fill: #fff4 }
.lost { color: #8b88a8 }
.lost :global(svg) { fill: none }

@media (max-width: 24rem) {
  .score { gap: 0.4rem }
  .noun { display: none }
}
