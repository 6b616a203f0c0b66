@import "stet/look";
@import "./color_settings.css";

@palette { color: #e9b45f }

/* It's always dusk in the courtyard, and the paper is always cream. */
:root {
  --font-sans: "Iowan Old Style", "Palatino Linotype", Palatino, Georgia, "Liberation Serif", serif;
  --font-heading: var(--font-sans);
  --font-size: 17px;

  --night: #191a30;
  --panel: #24253f;
  --edge: #41426a;
  --moonlight: #f3ecdf;
  --haze: #b9b5cf;
  --lamp: #f2c572;
  --brass: #c99b4a;
  --rose: #f58a8f;

  --paper: #fbf3e1;
  --pencil: #6f6049;
  --ink: #1d2a5c;
  --red-ink: #bd1f33;
  --green-ink: #14724f;
  --tracing-paper: #ffffff9c;
  --tracing-pencil: #e8690b;
}

@media (min-width: 100rem) and (min-height: 56rem) {
  :root {
    --font-size: 21px;
    font-size: 20px;
  }
}

/* The look's buttons, tabs and dialogs take the courtyard's colors. */
.dark {
  --background: var(--night);
  --card: var(--panel);
  --popover: var(--panel);
  --muted: #33345a;
  --accent: #33345a;
  --secondary: #33345a;
  --muted-foreground: var(--haze);
  --border: var(--edge);
}

body {
  background: radial-gradient(120rem 60rem at 75% -10%, #3a2d50, var(--night) 70%) var(--night);
  color: var(--moonlight);
  min-height: 100dvh;
}

/* The desk stays put under the glass, and has no scroll bar to take from its width. */
:root:has(.glass) { overflow: hidden }

.desk { grid-area: desk }

.panel {
  position: relative;
  z-index: 1;
  grid-area: panel;
  scroll-margin: 0.9rem;
  display: grid;
  align-content: start;
  gap: 0.6rem;
}

.panel h2 {
  margin: 0;
  outline: none;
  font-size: 1.3rem;
  font-weight: 400;
  letter-spacing: 0;
}

.panel p {
  margin: 0;
  color: var(--haze);
  line-height: 1.35;
}

.paper {
  /* The two faint bands are where the paper was folded in three. */
  --folds: linear-gradient(
    transparent 31%, #6b4a140b 33.2%, #fff6 33.4%, transparent 36%,
    transparent 64%, #6b4a140b 66.5%, #fff6 66.7%, transparent 69%
  );
  --face: radial-gradient(farthest-corner, var(--paper) 55%, #f0e1c5);
  position: relative;
  container-type: inline-size;
  border-radius: 3px;
  color: var(--ink);
  box-shadow: 0 1.5rem 3rem -1rem #000a;
}

/* Handwriting is measured in ems, of which a small character is one high. */
.writing {
  font-size: clamp(9.5px, min(1.62cqw * var(--fit, 1), 1.75vh), 20px);
  padding: 1.8em 3cqw;
}

.note {
  padding: 0 0.5em 0.3em;
}

/* The signature. */
.note .paragraph:last-child {
  justify-content: end;
  padding-right: 3em;
}

@media (prefers-reduced-motion: reduce) {
  *, *::before, *::after {
    animation: none !important;
    transition: none !important;
  }
}
