.puppet {
  display: block;
  width: 100%;
  height: 100%;
  overflow: visible;
}

.inked {
  stroke: var(--ink);
  stroke-width: 3.5;
  stroke-linecap: round;
  stroke-linejoin: round;
}

.hair {
  fill: none;
  stroke: #e8792b;
  stroke-width: 7;
  stroke-linecap: round;
}

.mouth {
  fill: #7a1c33;
}

.tongue {
  fill: #f27b8d;
}

text {
  fill: var(--ink);
  font-size: 27px;
  font-weight: 800;
  text-anchor: middle;
}

.body {
  transform-origin: 82px 246px;
  transition: rotate 250ms;
}

.jaw {
  transform-origin: 124px 108px;
  rotate: 7deg;
  transition: rotate 180ms;
}

.pupil {
  fill: var(--ink);
  translate: 6px 3px;
  transition: translate 180ms, scale 180ms;
}

.curious .body {
  rotate: 5deg;
}

.curious .jaw {
  rotate: 14deg;
}

.curious .pupil {
  scale: 1.2;
}

.dismayed .body {
  rotate: -6deg;
}

.dismayed .jaw {
  rotate: -1deg;
}

.dismayed .pupil {
  translate: -5px -7px;
  scale: 0.7;
}

.dismayed .eye + .eye .pupil {
  translate: 5px 8px;
}

.overjoyed .body {
  animation: dance 420ms 6 alternate ease-in-out;
}

.overjoyed .jaw {
  rotate: 27deg;
}

.overjoyed .pupil {
  translate: 1px -2px;
  scale: 1.3;
}

@keyframes dance {
  to {
    rotate: -7deg;
  }
}
