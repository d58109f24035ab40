@import "stet/look";

@palette { color: #cf3f2b; gray: warm }

:root,
:root.light {
  --ink: #33283a;
  --soft-ink: #51586a;
  --paper: #fffdf7;
  --alarm: #d5152f;
  --glow: #ffc81f;
  --shade: rgb(51 40 58 / 0.16);
  --background: var(--paper);
  --radius: 14px;
  --font-sans: ui-rounded, "Nunito", "Varela Round", "Trebuchet MS", system-ui, sans-serif;
  --font-heading: var(--font-sans);

  /* The socks' colors are chosen to be told apart on a light ground. */
  color-scheme: only light;
}

/* The wall of a laundry room. */
body {
  margin: 0;
  color: var(--ink);
  background:
    linear-gradient(rgb(255 255 255 / 0.5) 2px, transparent 0) 0 0 / 64px 64px,
    linear-gradient(90deg, rgb(255 255 255 / 0.5) 2px, transparent 0) 0 0 / 64px 64px,
    #cfe9e6;
}

h1,
h2 {
  font-weight: 800;
}

button {
  min-height: 2.75rem;
  padding-inline: 1.1rem;
  border: 2px solid var(--ink);
  color: var(--ink);
  background: var(--paper);
  box-shadow: 0 3px 0 var(--ink);
  font-size: 1rem;
  font-weight: 700;
}

button.icon {
  flex: none;
  width: 2.75rem;
  padding: 0;
}

button:hover:enabled {
  background: #fff3cf;
}

button:active:enabled {
  box-shadow: 0 1px 0 var(--ink);
  translate: 0 2px;
}

button.primary {
  color: white;
  background: #cf3f2b;
}

button.primary:hover:enabled {
  background: #b83220;
}

dialog {
  border: 2px solid var(--ink);
  color: var(--ink);
  background: var(--paper);
}

@media (prefers-reduced-motion: reduce) {
  *,
  ::before,
  ::after {
    animation: none !important;
    transition: none !important;
  }
}
