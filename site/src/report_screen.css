.report {
  display: grid;
  grid-template-columns: minmax(0, 1fr);
  gap: 1.25rem;
  max-width: 60rem;
  margin-inline: auto;
  padding: 1rem 0.75rem 3rem;
}

.line {
  width: min(100%, 46rem);
  margin-inline: auto;
}

.findings {
  display: grid;
  grid-template-columns: 2fr 3fr;
  align-items: center;
  gap: 1rem 2.5rem;
}

h1 {
  margin: 0;
  outline: none;
  font-size: clamp(1.6rem, 4vw, 2.4rem);
  line-height: 1.1;
}

h2 {
  font-size: 1.3rem;
}

h2 + p {
  margin: 0.4rem 0 1rem;
}

.summary {
  font-size: 1.1rem;
}

.summary strong {
  white-space: nowrap;
}

.ranking {
  display: grid;
  grid-template-columns: auto 1fr auto;
  gap: 0.55rem 0.8rem;
  margin: 0;
  padding: 0;
}

.ranking li {
  display: grid;
  grid-column: 1 / -1;
  grid-template-columns: subgrid;
  align-items: center;
  margin: 0;
}

.ranking strong {
  text-transform: capitalize;
}

.track {
  height: 1.1rem;
  border-radius: 1rem;
  background: #efe8da;
}

/* A bar is a twist of yarn. */
.bar {
  display: block;
  height: 100%;
  border-radius: inherit;
  background: repeating-linear-gradient(120deg, transparent 0 7px, rgb(255 255 255 / 0.35) 7px 9px) #5c7f9c;
}

.worst .bar {
  background-color: var(--alarm);
}

.count {
  text-align: right;
}

@media (max-width: 44rem) {
  .findings {
    grid-template-columns: minmax(0, 1fr);
  }

  .findings > :global(svg) {
    max-width: 17rem;
    margin-inline: auto;
  }
}
