/* Each layout in play_screen.css gives these a place, and sets the variables that they read. */
.portrait {
  grid-area: puppet;
  min-height: 0;
  margin-bottom: var(--puppet-margin);
}

.portrait,
.bubble::after {
  display: var(--puppet-display);
}

.bubble {
  grid-area: bubble;
  align-self: var(--bubble-align);
  display: grid;
  grid-template: minmax(0, 1fr) / minmax(0, 1fr);
  max-height: var(--bubble-max-height);
  margin: 0 0 var(--tail-room);
  padding: 0;
  font-size: var(--words-size);
}

.bubble p {
  align-content: safe center;
  margin: 0;
  padding: var(--words-padding);
  overflow-y: auto;
  border-radius: inherit;
  scrollbar-width: thin;
}

.bubble strong {
  display: block;
  font-size: 1.12em;
}

/* With a sock in it, the bubble takes all of its room, and has the sock beside the words. */
.bubble.holding {
  align-self: stretch;
  grid-template-columns: minmax(0, 1fr) auto;
  margin-top: var(--holding-margin);
  container-type: size;
}

.holding > * {
  font-size: min(1em, 0.9rem);
}

.holding p {
  padding: 0.2em 0 0.2em 0.7em;
  line-height: 1.15;
}

/* It leaves enough width for the puppet's longest word, and is in front of the bubble's tail. */
.hand {
  z-index: 1;
  width: min(100cqh, 100cqw - 8.75em);
  min-height: 0;
  margin-inline: 2px;
  padding: 1px;
  cursor: pointer;
  touch-action: manipulation;
  -webkit-tap-highlight-color: transparent;
}

/* A bubble that's tall has the sock above the words. */
@container (max-aspect-ratio: 6 / 5) {
  .holding p {
    grid-area: 2 / 1;
    max-height: 58cqh;
    padding: 0 0.7em 0.4em;
  }

  .hand {
    grid-area: 1 / 1;
    width: auto;
  }
}
