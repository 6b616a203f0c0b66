.panel :global([role="tablist"]) {
  justify-content: space-between;
  gap: 0;
  margin: 0;
}

.panel :global([role="tab"]) {
  padding-inline: 0.3rem;
  font-size: min(1rem, 4vw);
}

.panel :global([role="tabpanel"]) {
  margin: 0;
  padding: 0;
}

.evidence {
  display: grid;
  gap: 0.5rem;
}

.evidence .remark { color: var(--moonlight) }

.choices {
  display: flex;
  flex-wrap: wrap;
  justify-content: space-between;
  gap: 0.5rem;
}

.choices button {
  min-width: 1.9rem;
  padding-inline: 0.5rem;
}

.copied { text-decoration: line-through }
