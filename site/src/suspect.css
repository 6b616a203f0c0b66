label { position: relative }

/* The radio button is unseen, and covers its label. */
input {
  position: absolute;
  inset: 0;
  z-index: 1;
  width: 100%;
  height: 100%;
  margin: 0;
  opacity: 0;
  cursor: pointer;
}

input:disabled { cursor: default }

/* The paper and the glass each give it a size, and draw its --ring. */
.numeral {
  --ring: #6f604966;
  border-radius: 50%;
  color: var(--pencil);
}

label:has(:checked) .numeral {
  background: var(--mark, var(--red-ink));
  color: white;
}
