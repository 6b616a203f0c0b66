/* The notebook and the glass each give it a size, and a --stock for when it isn't picked. */
button {
  position: relative;
  border-radius: 0.3rem;
}

button[aria-pressed="true"] { --stock: #fff7dc }

/* They also pin the ribbon to a corner. */
.ribbon {
  position: absolute;
  background: var(--red-ink);
  color: white;
  letter-spacing: 0.06em;
  rotate: 8deg;
}
