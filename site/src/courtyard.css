.courtyard {
  display: block;
  width: 100%;
  margin-top: 0.55rem;
  border-radius: 0.6rem;
}

.nightfall { fill: #10112b; opacity: 0; transition: opacity 1s }
.mood-practicing .nightfall,
.mood-lost .nightfall { opacity: 0.8 }

.stars,
.blooms,
.eyes { stroke-linecap: round }

.stars { stroke: #fff4d8; stroke-width: 1.8 }
.moon { fill: #fff1c9 }
.overcast { fill: #46506f; opacity: 0.8 }
.clouds { fill: #737b9c }
.skyline { fill: #53406f }
.far-wall { fill: #665079 }
.left-wall { fill: #3d3f6b }
.right-wall { fill: #714560 }
.roof { fill: #272444 }
.bricks { stroke: #fff2; stroke-width: 2 }
.dark-panes,
.pane,
.door { fill: #2c2850 }
.lit .pane { fill: var(--lamp); filter: drop-shadow(0 0 9px #f2c572aa) }
.shutters { fill: #2f6467 }
.slats { stroke: #1f474c; stroke-width: 13; stroke-dasharray: 1.5 3 }
.narrow-slats { stroke-width: 7 }
.blooms { stroke: var(--rose); stroke-width: 5.5 }
.window-box { fill: #8f4f3e }
.figure { fill: #221d3a }
.eyes { stroke: white; stroke-width: 2.8 }
.quill { fill: var(--paper) }
.ground { fill: #2b2846 }
.leaves { fill: #28504f }
.rope { fill: none; stroke: #eadfc6; stroke-width: 1 }
.heart { fill: var(--rose); animation: sway 2.4s ease-in-out 4 alternate }

.rain {
  stroke: #cfe2ff;
  stroke-opacity: 0.55;
  stroke-width: 0.9;
  stroke-linecap: round;
  stroke-dasharray: 9 38;
  /* It stands still after eight seconds, since each frame of it costs the processor. */
  animation: fall 420ms linear 19;
}

text {
  fill: var(--moonlight);
  font-size: 13px;
  font-style: italic;
  text-anchor: middle;
}

.outburst path { fill: var(--paper) }
.outburst text { fill: var(--red-ink) }

.envelope {
  offset-path: path("M78 94Q210 118 342 94");
  offset-distance: 92%;
  offset-rotate: 0deg;
  animation: cross 3.2s ease-in-out;
}

.envelope rect { fill: var(--paper) }
.envelope path { fill: none; stroke: #a58a5c }
.envelope circle { fill: var(--red-ink) }

.mood-practicing .quill { animation: scribble 240ms ease-in-out 14 alternate }

/* The letter dawdles at the middle window. */
@keyframes cross {
  from { offset-distance: 6% }
  32%, 62% { offset-distance: 50% }
}

@keyframes fall { to { stroke-dashoffset: -47 } }
@keyframes scribble { to { translate: -3px 1px } }
@keyframes sway { 25% { rotate: 10deg } 75% { rotate: -10deg } }

/* On a short screen, the evidence needs the room. */
@media (min-width: 60.01rem) and (max-height: 48rem) {
  .mood-caught,
  .mood-fooled { display: none }
}
