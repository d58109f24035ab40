.lifted {
  display: block;
  width: 100%;
  height: 100%;
  --edge-width: 3;
}

.halo {
  fill: var(--glow);
  stroke: var(--glow);
  stroke-width: 16;
  stroke-linejoin: round;
}
