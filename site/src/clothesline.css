.clothesline {
  display: block;
  width: 100%;
  height: 100%;
  --edge-width: 3.5;
}

.rope {
  fill: none;
  stroke: var(--ink);
  stroke-width: 4;
  stroke-linecap: round;
}

.peg {
  fill: #e3b273;
  stroke: var(--ink);
  stroke-width: 3;
}

.missing {
  fill: rgb(255 255 255 / 0.45);
  stroke: #7c9a9c;
  stroke-width: 3.5;
  stroke-dasharray: 10 9;
}

.pair {
  transform-box: fill-box;
  transform-origin: 30% 8%;
  animation: swing 1.1s ease-out;
}

@keyframes swing {
  0% {
    opacity: 0;
    rotate: 24deg;
  }

  35% {
    opacity: 1;
    rotate: -12deg;
  }

  70% {
    rotate: 5deg;
  }
}
