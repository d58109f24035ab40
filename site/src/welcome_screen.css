.welcome {
  display: grid;
  grid-template:
    "title title" auto
    "host panel" auto
    / 2fr 3fr;
  align-content: center;
  gap: clamp(0.75rem, 4vh, 2rem) 2.5rem;
  max-width: 64rem;
  min-height: 100dvh;
  margin-inline: auto;
  padding: 1rem;
}

h1 {
  grid-area: title;
  margin: 0;
  font-size: clamp(2 * var(--narrow-rem), 6vw, 4rem);
  line-height: 1.05;
  text-align: center;
}

h1 span {
  color: #c23823;
  white-space: nowrap;
}

.host {
  grid-area: host;
  display: grid;
  align-content: end;
}

.bubble {
  margin-bottom: 1.5rem;
  font-size: 1.1rem;
}

.portrait {
  height: 20rem;
}

.panel {
  grid-area: panel;
  display: flex;
  flex-direction: column;
  justify-content: center;
  align-items: center;
  gap: 1.25rem;
  text-align: center;
}

.panel > p {
  margin: 0;
  font-size: 1.05rem;
}

.examples {
  display: grid;
  grid-template-columns: 1fr 1fr;
  gap: clamp(0.6rem, 2vw, 1.25rem);
  width: 100%;
}

figure {
  margin: 0;
}

figure svg {
  width: 100%;
  border-radius: 1rem;
  background: var(--linen);
}

figcaption strong {
  display: block;
  color: var(--ink);
  font-size: 1.05rem;
}

/* The way in stays in sight, though the foot of the panel may not be. */
button.primary {
  position: sticky;
  bottom: 0.5rem;
  min-height: calc(3.5 * var(--narrow-rem));
  padding-inline: calc(2.2 * var(--narrow-rem));
  font-size: calc(1.25 * var(--narrow-rem));
}

/* A margin of paper parts it from the words that it floats over. */
button.primary:not(:active) {
  box-shadow: 0 3px 0 var(--ink), 0 0 0 0.6rem var(--paper);
}

@media (orientation: portrait), (max-width: 34rem) {
  .welcome {
    grid-template: "title" auto "host" auto "panel" auto / minmax(0, 1fr);
    gap: 1rem;
    max-width: 40rem;
    padding-inline: calc(0.75 * var(--narrow-rem));
  }

  .host {
    grid-template-columns: calc(7 * var(--narrow-rem)) 1fr;
    align-items: center;
    gap: 0.6rem;
  }

  .bubble {
    order: 1;
    margin: 0;
    font-size: 0.95rem;
  }

  .portrait {
    height: 8rem;
  }

  .panel {
    gap: 0.8rem;
  }
}

/* The bubble would point down, and the puppet is beside it. */
@media (orientation: landscape) and (max-width: 34rem) {
  .bubble::after {
    display: none;
  }
}

/* On a phone that's held sideways, the way in comes before the examples. */
@media (max-height: 30rem) {
  button {
    order: -1;
  }

  /* The foot of the panel is out of sight. */
  .host {
    align-content: start;
  }

  .portrait {
    height: 12rem;
  }
}

/* Below both the title and the puppet, none of the panel would be in sight. */
@media (max-height: 400px) and (orientation: portrait), (max-height: 400px) and (max-width: 34rem) {
  .welcome {
    grid-template-areas: "title" "panel" "host";
  }
}
