path {
  stroke-linejoin: round;
}

.shadow {
  fill: rgb(70 40 20 / 0.16);
  translate: 1.5px 4px;

  /* It falls on other socks, and a tap there is meant for them. */
  pointer-events: none;
}

.cuff,
.heel,
.toe {
  stroke: var(--ink);
  stroke-width: 1.2;
}

.ribs {
  stroke: rgb(128 128 128 / 0.4);
  stroke-width: 1.2;
}

/* Hovering changes the edge's width, so the edge mustn't decide whether a sock is hovered. */
.edge {
  pointer-events: none;
  stroke: var(--edge-color, var(--ink));
  stroke-width: var(--edge-width, 2);
}

.ring {
  fill: none;
  pointer-events: none;
  stroke: white;
  stroke-width: 6;
}

.ring circle + circle {
  stroke: var(--alarm);
  stroke-width: 3;
}
