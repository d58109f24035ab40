.report {
  display: grid;
  grid-template-columns: minmax(0, 1fr);
  gap: 1.25rem;
  max-width: 60rem;
  margin-inline: auto;
  padding: 1rem calc(0.75 * var(--narrow-rem)) 3rem;
}

.line {
  width: min(100%, 46rem);
  margin-inline: auto;
}

.findings {
  display: grid;
  grid-template-columns: 2fr 3fr;
  align-items: center;
  gap: 1rem 2.5rem;
}

h1 {
  margin: 0;
  outline: none;
  font-size: clamp(1.6 * var(--narrow-rem), 4vw, 2.4rem);
  line-height: 1.1;
}

h2 {
  font-size: 1.3rem;
}

h2 + p {
  margin: 0.4rem 0 1rem;
}

.summary {
  font-size: 1.1rem;
}

h1 span,
.summary strong {
  white-space: nowrap;
}

@media (max-width: 44rem) {
  .findings {
    grid-template-columns: minmax(0, 1fr);
  }

  .findings > :global(svg) {
    max-width: 17rem;
    margin-inline: auto;
  }
}
