/* The parts come first, and then the layouts. A window is Wide if it's wider than it's tall, and
   otherwise Tall. The other layouts vary those two, and several can apply at once.

   Layout   When                                      What it has
   Wide                                               The puppet is beside the heap.
   Tall                                               The puppet is below the heap.
   Roomy    Wide, and at least 66 by 42 rems          The running skips show.
   Narrow   Wide, and up to 608 pixels across         Thin margins, and a narrower side.
   Short    Wide and up to 320 pixels high, or        Thin margins, and no puppet.
            Tall and up to 448
   Tiny     Wide, and up to 544 by 448 pixels         A lifted sock's bubble covers the title.

   In any layout, the header gives up the clothesline at 34 rems across, and wraps a practice's name
   at 26.

   A media query's rem is always the browser's own font, so the limits in rems move with it. Those
   in pixels don't, and style.css holds a large font back so that each layout fits.

   No part's size depends on its words, so the heap never shifts under the player's finger. From 320
   by 200 up, the other parts leave it at least half of the window's width and half of its height. */

/* The parts. narrator.css has the puppet and its bubble. */

.play {
  display: grid;
  height: 100dvh;
  font-size: medium;
}

header {
  grid-area: header;
  display: flex;
  align-items: center;
}

hgroup {
  flex: none;
  margin-right: auto;
}

h1 {
  margin: 0;
  font-size: clamp(1.1rem, 3.6vmin, 1.8rem);
  line-height: 1.2;
}

hgroup p {
  margin: 0;
  color: var(--soft-ink);
  font-size: clamp(0.75rem, 2vmin, 0.95rem);
}

.line {
  flex: 1;
  height: 92%;
}

.clock {
  flex: none;
  min-width: 3.8em;
  margin: 0;
  font-size: clamp(1.2rem, 4.2vmin, 2.1rem);
  font-variant-numeric: tabular-nums;
  font-weight: 800;
  text-align: right;
  white-space: nowrap;
}

@media (max-width: 34rem) {
  .line {
    display: none;
  }

  hgroup {
    flex: 1;
    min-width: 0;
  }

  hgroup > * {
    overflow: hidden;
    text-overflow: ellipsis;
    white-space: nowrap;
  }
}

/* What's being practiced takes two lines before it's cut short. */
@media (max-width: 26rem) {
  h1.practice {
    font-size: 0.9rem;
    line-height: 1.05;
    white-space: normal;
  }
}

.basket {
  grid-area: basket;
  padding: clamp(6px, 1.8vmin, 16px);
  border: 2px solid var(--ink);
  border-radius: clamp(22px, 6vmin, 52px);
  background: repeating-linear-gradient(55deg, #e3b273 0 11px, #b9803f 11px 13px, #d39c58 13px 22px, #b9803f 22px 24px);
  box-shadow: 0 5px 0 var(--shade);
}

.basket :global(dialog) {
  font-size: calc(0.875 * var(--word-rem));
}

.sheet {
  position: relative;
  height: 100%;
  border: 2px solid var(--ink);
  border-radius: clamp(16px, 4.4vmin, 38px);
  background: var(--linen);
  box-shadow: inset 0 4px 18px rgb(120 80 30 / 0.25);
}

aside {
  grid-area: aside;
  display: grid;
  min-height: 0;
}

.so-far {
  grid-area: so-far;
  display: none;
  padding: 0.7rem 1rem;
  border-radius: 1.1rem;
  background: rgb(255 255 255 / 0.6);
  font-size: 0.8rem;
}

.so-far h2 {
  margin: 0 0 0.5rem;
  font-size: 0.85rem;
}

.step {
  grid-area: step;
  position: relative;
}

/* The layouts. Wide comes first, and each of the others says how it differs. */

.play {
  grid-template:
    "header header" clamp(3.5rem, 11vh, 6rem)
    "aside basket" minmax(0, 1fr)
    / clamp(13rem, 22vw, 20rem) minmax(0, 1fr);
  gap: 0.5rem 1.25rem;
  padding: 0 1.25rem 1.25rem;

  --puppet-display: block;
  --puppet-margin: -0.9rem;
  --bubble-align: end;
  --tail-room: 1.1rem;
  --bubble-max-height: calc(100% - var(--tail-room));
  --holding-margin: 0px;
  --words-size: clamp(0.8 * var(--word-rem), 2.3vh, 1.1 * var(--word-rem));
  --words-padding: 0.8em 1em;
}

header {
  gap: 0.75rem;
}

aside {
  grid-template:
    "bubble" minmax(8.5rem, 1fr)
    "puppet" minmax(0, 1fr)
    "step" auto
    / minmax(0, 1fr);
}

/* Tall */
@media (orientation: portrait) {
  .play {
    grid-template:
      "header" clamp(3.5rem, 8vh, 6rem)
      "basket" minmax(0, 1fr)
      "aside" min(10 * var(--word-rem), 50dvh - 7rem)
      / minmax(0, 1fr);
    padding: 0 0.4rem 0.6rem;

    --puppet-margin: 0px;
    --bubble-align: stretch;
    --tail-room: 0px;
    --words-size: clamp(0.78 * var(--word-rem), 3.7vw, 1.15 * var(--word-rem));
    --words-padding: 0.3em 0.8em;
  }

  header {
    gap: 0.4rem;
    padding-inline: 0.4rem;
  }

  aside {
    grid-template:
      "puppet bubble" minmax(0, 1fr)
      "puppet step" auto
      / clamp(5.5rem, 22vw, 9rem) minmax(0, 1fr);
    gap: 0.5rem 0.6rem;
    padding: 0.2rem 0.4rem 0 0;
  }
}

/* Roomy */
@media (orientation: landscape) and (min-width: 66rem) and (min-height: 42rem) {
  .play {
    --holding-margin: 0.5rem;
  }

  aside {
    grid-template:
      "so-far" auto
      "bubble" minmax(12rem, 1fr)
      "puppet" minmax(0, 18rem)
      "step" auto
      / minmax(0, 1fr);
  }

  .so-far {
    display: block;
  }
}

/* Narrow and Short both have thin margins and a smaller button. */
@media (orientation: landscape) and (max-width: 608px), (max-height: 320px), (orientation: portrait) and (max-height: 448px) {
  .play {
    gap: 0.25rem 0.4rem;
    padding: 0 0.4rem 0.5rem;

    --words-padding: 0.3em 0.6em;
  }

  header {
    gap: 0.4rem;
  }

  .step {
    padding: 0 0.3rem;
    font-size: 0.8rem;
    line-height: 1.1;
    white-space: normal;
  }

  .step :global(svg) {
    display: none;
  }
}

/* Narrow */
@media (orientation: landscape) and (max-width: 608px) {
  .play {
    grid-template-columns: min(13rem, 36vw) minmax(0, 1fr);
  }
}

/* Short */
@media (max-height: 320px), (orientation: portrait) and (max-height: 448px) {
  .play {
    --puppet-display: none;
    --bubble-align: stretch;
    --tail-room: 0px;
  }

  aside {
    grid-template: "bubble" minmax(0, 1fr) "step" auto / minmax(0, 1fr);
    gap: 0.25rem 0.4rem;
  }
}

/* Short and Tall together have the button beside the bubble. */
@media (orientation: portrait) and (max-height: 448px) {
  .play {
    grid-template-rows: 3.5rem minmax(0, 1fr) min(6rem, 50dvh - 6rem);
  }

  aside {
    grid-template: "bubble step" minmax(0, 1fr) / minmax(0, 1fr) 7rem;
    padding: 0.2rem 0 0;
  }
}

/* Tiny */
@media (orientation: landscape) and (max-width: 544px) and (max-height: 448px) {
  .play:has(:global(.holding)) {
    --bubble-max-height: none;
    --holding-margin: -3.5rem;
  }

  .play:has(:global(.holding)) hgroup {
    opacity: 0;
  }
}
