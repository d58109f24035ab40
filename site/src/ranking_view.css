.ranking {
  display: grid;
  grid-template-columns: auto 1fr auto;
  gap: 0.55em 0.8em;
  margin: 0;
  padding: 0;
}

.ranking li {
  display: grid;
  grid-column: 1 / -1;
  grid-template-columns: subgrid;
  align-items: center;
  margin: 0;
}

.ranking strong {
  text-transform: capitalize;
}

.track {
  height: 1.1em;
  border-radius: 1rem;
  background: #efe8da;
}

/* A bar is a twist of yarn. */
.bar {
  display: block;
  height: 100%;
  border-radius: inherit;
  background: repeating-linear-gradient(120deg, transparent 0 7px, rgb(255 255 255 / 0.35) 7px 9px) #5c7f9c;
}

.flagged .bar {
  background-color: var(--alarm);
}

.count {
  text-align: right;
}
