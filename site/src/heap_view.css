.heap {
  position: absolute;
  inset: 0;
  width: 100%;
  height: 100%;
  overflow: visible;
  outline: none;
  touch-action: manipulation;
  user-select: none;
  -webkit-tap-highlight-color: transparent;
}

.sock {
  opacity: 1;
  outline: none;
  transition: opacity 300ms;
  animation: land 240ms ease-out backwards;
}

.sock[aria-disabled="false"] {
  cursor: pointer;
}

@media (hover: hover) {
  .sock[aria-disabled="false"]:hover {
    --edge-width: 4;
  }
}

.sock[aria-pressed="true"] {
  --edge-width: 4;
}

.sock.mistaken {
  --edge-color: var(--alarm);
  --edge-width: 4;
  animation: land 0s, flinch 300ms;
}

.sock:focus-visible {
  --edge-color: #0047ff;
  --edge-width: 6;
}

.sock.faded {
  opacity: 0.16;
  pointer-events: none;
}

.glow {
  fill: var(--glow);
  stroke: var(--glow);
  stroke-width: 26;
  stroke-linejoin: round;
}

@keyframes land {
  from {
    opacity: 0;
    translate: 0 -28px;
  }
}

@keyframes flinch {
  25%,
  75% {
    translate: -3px 0;
  }

  50% {
    translate: 3px 0;
  }
}
