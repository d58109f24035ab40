.diagram {
  display: block;
  width: 100%;
}

line,
rect {
  stroke: var(--ink);
  stroke-width: 1.3;
  stroke-linecap: round;
}

rect {
  fill: var(--paper);
}

text {
  fill: var(--ink);
  font-size: 11.5px;
  font-weight: 700;
  text-anchor: middle;
}

.flagged rect {
  fill: var(--alarm);
}

.flagged text {
  fill: white;
}
