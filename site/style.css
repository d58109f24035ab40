@import "stet/look";

@palette { color: #cf3f2b; gray: warm }

:root,
:root.light {
  --ink: #33283a;
  --soft-ink: #51586a;
  --paper: #fffdf7;
  --linen: #f7eedd;
  --alarm: #d5152f;
  --glow: #ffc81f;
  --shade: rgb(51 40 58 / 0.16);
  --background: var(--paper);
  --radius: 14px;
  --font-sans: ui-rounded, "Nunito", "Varela Round", "Trebuchet MS", system-ui, sans-serif;
  --font-heading: var(--font-sans);

  /* The socks' colors are chosen to be told apart on a light ground. */
  color-scheme: only light;
}

/* The browser's font may be larger than 16 pixels, and one rule holds it back wherever it wouldn't
   fit: a rem grows past 16 pixels only as far as the window has room. That room is the window's
   size over the number of rems that have to fit in it. Each number is written as the size, in
   pixels, at which growth begins, over 16.

   There's one room for parts that can't wrap, and a larger one for words, which can.
   - On a screen that scrolls, words have all the room they need, and are sized in plain rems. Parts
     are sized by --narrow-rem.
   - On the play screen, parts are sized in plain rems, which the root's font size holds back.
     --narrow-rem is the same there. Words are sized by --word-rem. */
:root {
  /* The narrowest window is 320 pixels wide. */
  --room-for-parts: calc(100vw / (320 / 16));
  --narrow-rem: min(1rem, max(16px, var(--room-for-parts)));
}

/* The layouts that are named here are those of play_screen.css. */
html:has(.play) {
  /* Parts stay a rem clear of the Narrow and Short layouts. */
  --room-for-parts: min(100vw / (608 / 16 + 1), 100vh / (320 / 16 + 1));

  /* Words need a window that's wider than Tiny, and half a rem higher than the lowest, which is 200
     pixels. */
  --room-for-words: min(100vw / (544 / 16), 100vh / (208 / 16));

  font-size: min(100%, max(16px, var(--room-for-parts)));

  /* This is for the font-size of an element that inherits the browser's own from .play. */
  --word-rem: min(1em, max(16px, var(--room-for-words)));
}

@media (orientation: portrait) {
  /* Both stay a rem clear of the Short layout. Parts need the width of the narrowest window, and
     words need four fifths of it. */
  html:has(.play) {
    --room-for-parts: min(100vw / (320 / 16), 100vh / (448 / 16 + 1));
    --room-for-words: min(100vw / (256 / 16), 100vh / (448 / 16 + 1));
  }
}

/* The wall of a laundry room. */
body {
  margin: 0;
  color: var(--ink);
  background:
    linear-gradient(rgb(255 255 255 / 0.5) 2px, transparent 0) 0 0 / 64px 64px,
    linear-gradient(90deg, rgb(255 255 255 / 0.5) 2px, transparent 0) 0 0 / 64px 64px,
    #cfe9e6;
}

h1,
h2 {
  font-weight: 800;
}

button {
  min-height: 2.75rem;
  padding-inline: calc(1.1 * var(--narrow-rem));
  border: 2px solid var(--ink);
  color: var(--ink);
  background: var(--paper);
  box-shadow: 0 3px 0 var(--ink);
  font-size: 1rem;
  font-weight: 700;
}

button.icon {
  flex: none;
  width: 2.75rem;
  padding: 0;
}

.toast button {
  min-height: 0;
  border: none;
  box-shadow: none;
}

button:hover:enabled {
  background: #fff3cf;
}

button:active:enabled {
  box-shadow: 0 1px 0 var(--ink);
  translate: 0 2px;
}

button.primary {
  color: white;
  background: #cf3f2b;
}

button.primary:hover:enabled {
  background: #b83220;
}

.panel {
  padding: clamp(var(--narrow-rem), 3.5vw, 2rem);
  border: 2px solid var(--ink);
  border-radius: 1.75rem;
  background: var(--paper);
  box-shadow: 0 5px 0 var(--shade);
}

/* A speech bubble points down at the puppet, or across at it in a tall window. */
.bubble {
  position: relative;
  padding: 0.8em 1em;
  border: 2px solid var(--ink);
  border-radius: 1.1em;
  background: var(--paper);
  line-height: 1.3;
}

.bubble::after {
  content: "";
  position: absolute;
  top: 100%;
  left: 72%;
  width: 16px;
  height: 16px;
  border: solid var(--ink);
  border-width: 0 2px 2px 0;
  background: inherit;
  transform: translate(-50%, -7px) rotate(45deg);
}

@media (orientation: portrait) {
  .bubble::after {
    top: 60%;
    left: 0;
    transform: translate(-9px, -50%) rotate(135deg);
  }
}

dialog {
  border: 2px solid var(--ink);
  color: var(--ink);
  background: var(--paper);
}

@media (prefers-reduced-motion: reduce) {
  *,
  ::before,
  ::after {
    animation: none !important;
    transition: none !important;
  }
}
