/* This screen doesn't scroll, so a rem grows past 16 pixels with the browser's font only while the
   window, measured in rems, stays too large for any of the small layouts below. Their limits are in
   pixels, since a media query's rem is always the browser's own. */
:global(html:has(.play)) {
  font-size: min(100%, max(16px, min(100vw / 39, 100vh / 21)));

  /* Words can wrap and scroll, so they grow sooner. This is for the font-size of an element that
     inherits the browser's own from .play. */
  --word-rem: min(1em, max(16px, min(100vw / 34, 100vh / 13)));
}

@media (orientation: portrait) {
  :global(html:has(.play)) {
    font-size: min(100%, max(16px, min(100vw / 20, 100vh / 29)));
    --word-rem: min(1em, max(16px, min(100vw / 16, 100vh / 29)));
  }
}

/* No part's size depends on its words, so the heap never shifts under the player's finger. From 320
   by 200 up, the other parts leave it at least half of the window's width and half of its height. */
.play {
  display: grid;
  grid-template:
    "header header" clamp(3.5rem, 11vh, 6rem)
    "aside basket" minmax(0, 1fr)
    / clamp(13rem, 22vw, 20rem) minmax(0, 1fr);
  gap: 0.5rem 1.25rem;
  height: 100dvh;
  padding: 0 1.25rem 1.25rem;
  font-size: medium;
}

header {
  grid-area: header;
  display: flex;
  align-items: center;
  gap: 0.75rem;
}

hgroup {
  flex: none;
  margin-right: auto;
}

h1 {
  margin: 0;
  font-size: clamp(1.1rem, 3.6vmin, 1.8rem);
  line-height: 1.2;
}

hgroup p {
  margin: 0;
  color: var(--soft-ink);
  font-size: clamp(0.75rem, 2vmin, 0.95rem);
}

.line {
  flex: 1;
  height: 92%;
}

.clock {
  flex: none;
  min-width: 3.8em;
  margin: 0;
  font-size: clamp(1.2rem, 4.2vmin, 2.1rem);
  font-variant-numeric: tabular-nums;
  font-weight: 800;
  text-align: right;
  white-space: nowrap;
}

.basket {
  grid-area: basket;
  padding: clamp(6px, 1.8vmin, 16px);
  border: 2px solid var(--ink);
  border-radius: clamp(22px, 6vmin, 52px);
  background: repeating-linear-gradient(55deg, #e3b273 0 11px, #b9803f 11px 13px, #d39c58 13px 22px, #b9803f 22px 24px);
  box-shadow: 0 5px 0 var(--shade);
}

.basket :global(dialog) {
  font-size: calc(0.875 * var(--word-rem));
}

.sheet {
  position: relative;
  height: 100%;
  border: 2px solid var(--ink);
  border-radius: clamp(16px, 4.4vmin, 38px);
  background: var(--linen);
  box-shadow: inset 0 4px 18px rgb(120 80 30 / 0.25);
}

aside {
  grid-area: aside;
  display: grid;
  grid-template:
    "bubble" minmax(8.5rem, 1fr)
    "puppet" minmax(0, 1fr)
    "step" auto
    / minmax(0, 1fr);
  min-height: 0;
}

.so-far {
  display: none;
}

.bubble {
  grid-area: bubble;
  align-self: end;
  display: grid;
  grid-template: minmax(0, 1fr) / minmax(0, 1fr);
  max-height: calc(100% - 1.1rem);
  margin: 0 0 1.1rem;
  padding: 0;
  font-size: clamp(0.8 * var(--word-rem), 2.3vh, 1.1 * var(--word-rem));
}

.bubble p {
  align-content: safe center;
  margin: 0;
  padding: 0.8em 1em;
  overflow-y: auto;
  border-radius: inherit;
  scrollbar-width: thin;
}

.bubble strong {
  display: block;
  font-size: 1.12em;
}

.portrait {
  grid-area: puppet;
  min-height: 0;
  margin-bottom: -0.9rem;
}

.step {
  grid-area: step;
  position: relative;
}

/* The running count is shown only where there's room to spare. */
@media (orientation: landscape) and (min-height: 42rem) and (min-width: 66rem) {
  aside {
    grid-template:
      "so-far" auto
      "bubble" minmax(12rem, 1fr)
      "puppet" minmax(0, 18rem)
      "step" auto
      / minmax(0, 1fr);
  }

  .so-far {
    grid-area: so-far;
    display: block;
    padding: 0.7rem 1rem;
    border-radius: 1.1rem;
    background: rgb(255 255 255 / 0.6);
    font-size: 0.8rem;
  }

  .bubble.holding {
    margin-top: 0.5rem;
  }

  h2 {
    margin: 0 0 0.5rem;
    font-size: 0.85rem;
  }
}

@media (orientation: portrait) {
  .play {
    grid-template:
      "header" clamp(3.5rem, 8vh, 6rem)
      "basket" minmax(0, 1fr)
      "aside" min(10 * var(--word-rem), 50dvh - 7rem)
      / minmax(0, 1fr);
    padding: 0 0.4rem 0.6rem;
  }

  header {
    gap: 0.4rem;
    padding-inline: 0.4rem;
  }

  aside {
    grid-template:
      "puppet bubble" minmax(0, 1fr)
      "puppet step" auto
      / clamp(5.5rem, 22vw, 9rem) minmax(0, 1fr);
    gap: 0.5rem 0.6rem;
    padding: 0.2rem 0.4rem 0 0;
  }

  .portrait {
    margin: 0;
  }

  .bubble {
    align-self: stretch;
    max-height: none;
    margin: 0;
    font-size: clamp(0.78 * var(--word-rem), 3.7vw, 1.15 * var(--word-rem));
  }

  .bubble p {
    padding: 0.3em 0.8em;
  }
}

/* A small window, such as one that's zoomed in, has thin margins and a smaller button. */
@media (orientation: landscape) and (max-width: 608px), (max-height: 320px), (orientation: portrait) and (max-height: 448px) {
  .play {
    gap: 0.25rem 0.4rem;
    padding: 0 0.4rem 0.5rem;
  }

  header {
    gap: 0.4rem;
  }

  .bubble p {
    padding: 0.3em 0.6em;
  }

  .step {
    padding: 0 0.3rem;
    font-size: 0.8rem;
    line-height: 1.1;
    white-space: normal;
  }

  .step :global(svg) {
    display: none;
  }
}

@media (orientation: landscape) and (max-width: 608px) {
  .play {
    grid-template-columns: min(13rem, 36vw) minmax(0, 1fr);
  }
}

/* A short one has no room for the puppet. */
@media (max-height: 320px), (orientation: portrait) and (max-height: 448px) {
  aside {
    grid-template: "bubble" minmax(0, 1fr) "step" auto / minmax(0, 1fr);
    gap: 0.25rem 0.4rem;
  }

  .bubble {
    align-self: stretch;
    max-height: none;
    margin: 0;
  }

  .portrait,
  .bubble::after {
    display: none;
  }
}

@media (orientation: portrait) and (max-height: 448px) {
  .play {
    grid-template-rows: 3.5rem minmax(0, 1fr) min(6rem, 50dvh - 6rem);
  }

  aside {
    grid-template: "bubble step" minmax(0, 1fr) / minmax(0, 1fr) 7rem;
    padding: 0.2rem 0 0;
  }
}

@media (max-width: 34rem) {
  .line {
    display: none;
  }

  hgroup {
    flex: 1;
    min-width: 0;
  }

  hgroup > * {
    overflow: hidden;
    text-overflow: ellipsis;
    white-space: nowrap;
  }
}

/* What's being practiced takes two lines before it's cut short. */
@media (max-width: 26rem) {
  h1.practice {
    font-size: 0.9rem;
    line-height: 1.05;
    white-space: normal;
  }
}

/* With a sock in it, the bubble takes all of its room. */
.bubble.holding {
  align-self: stretch;
  grid-template-columns: minmax(0, 1fr) auto;
  container-type: size;
}

.holding > * {
  font-size: min(1em, 0.9rem);
}

.holding p {
  padding: 0.2em 0 0.2em 0.7em;
  line-height: 1.15;
}

/* It leaves enough width for the puppet's longest word, and is in front of the bubble's tail. */
.hand {
  z-index: 1;
  width: min(100cqh, 100cqw - 8.75em);
  min-height: 0;
  margin-inline: 2px;
  padding: 1px;
  cursor: pointer;
  touch-action: manipulation;
  -webkit-tap-highlight-color: transparent;
}

/* A bubble that's tall has the sock above the words. */
@container (max-aspect-ratio: 6 / 5) {
  .holding p {
    grid-area: 2 / 1;
    max-height: 58cqh;
    padding: 0 0.7em 0.4em;
  }

  .hand {
    grid-area: 1 / 1;
    width: auto;
  }
}

/* In the smallest windows it has no room to spare, so it grows over the title. */
@media (orientation: landscape) and (max-width: 544px) and (max-height: 448px) {
  .bubble.holding {
    max-height: none;
    margin-top: -3.5rem;
  }

  .play:has(.holding) hgroup {
    opacity: 0;
  }
}
