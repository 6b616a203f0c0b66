/* The paper and the glass each set their own gap, margin and padding. */
footer {
  display: flex;
  flex-flow: row nowrap;
  align-items: center;
  justify-content: end;
  border: 0;
}

footer p {
  margin: 0;
  color: var(--haze);
  font-style: italic;
}

footer :global(button) {
  flex: none;
  min-width: 8.5rem;
}
