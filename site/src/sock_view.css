path {
  stroke-linejoin: round;
}

.shadow {
  fill: rgb(70 40 20 / 0.16);
  translate: 1.5px 4px;
}

.cuff,
.heel,
.toe {
  stroke: var(--ink);
  stroke-width: 1.2;
}

.ribs {
  stroke: rgb(128 128 128 / 0.4);
  stroke-width: 1.2;
}

.edge {
  fill: none;
  stroke: var(--ink);
  stroke-width: 2;
}
