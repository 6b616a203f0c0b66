.note {
  padding: 0 0.5em 0.4em;
}

/* The signature. */
.note :global(.paragraph:last-child) {
  justify-content: end;
  padding-right: 3em;
}

.postscript {
  --wait: 1.3s;
  --pace: 18ms;
}
