.chart {
  container-type: inline-size;
}

.title {
  margin: 0;
  font-size: 0.85rem;
  font-weight: 700;
}

h2 {
  margin: 0;
  font-size: 1.3rem;
}

h2 + p {
  margin: 0.4rem 0 1rem;
}

h3 {
  margin: 1.1rem 0 0.4rem;
  font-size: 1rem;
}

ol,
li {
  margin: 0;
  padding: 0;
}

.features {
  display: grid;
  grid-template-columns: auto 1fr auto auto;
  gap: 0.6rem 0.8rem;
}

.features li {
  display: grid;
  grid-column: 1 / -1;
  grid-template-columns: subgrid;
  align-items: center;
}

.features strong {
  text-transform: capitalize;
}

.slips {
  text-align: right;
}

button {
  min-height: 2.25rem;
  padding-inline: 0.7rem;
  font-size: 0.85rem;
}

.washes {
  font-size: 0.9rem;
  list-style: none;
}

.washes strong {
  display: inline-block;
  min-width: 4.6em;
  font-variant-numeric: tabular-nums;
}

/* With no room for it all on one line, a feature's bar and button go below its words. */
@container (max-width: 32rem) {
  .features li {
    grid-template-columns: auto 1fr calc(9.25 * var(--narrow-rem));
    gap: 0.1rem calc(0.4 * var(--narrow-rem));
    font-size: calc(0.875 * var(--narrow-rem));
  }

  h2 + p,
  .washes {
    font-size: 0.85rem;
    line-height: 1.35;
  }

  .slips {
    grid-area: 1 / 2 / auto / -1;
    font-size: calc(0.9 * var(--narrow-rem));
  }

  .features li > :global(.track) {
    grid-area: 2 / 1 / auto / 3;
  }

  button {
    padding-inline: 0;
    font-size: calc(0.85 * var(--narrow-rem));
  }
}
