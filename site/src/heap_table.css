.heaps :global(:is(th, td:nth-child(6))) {
  white-space: normal;
}

.heaps :global(td:is(:first-child, :last-child)) {
  white-space: nowrap;
}

/* With no room for seven columns, each heap takes two lines: its near twins, and then what was
   skipped and the time. */
@media (max-width: 48rem) {
  .heaps :global(:is(table, thead, tbody)) {
    display: block;
    width: 100%;
    min-width: 0;
  }

  .heaps :global(tr) {
    display: grid;
    grid-template-columns: minmax(0, 2.1fr) repeat(3, minmax(0, 1fr)) minmax(0, 1.35fr);
    align-items: end;
    height: auto;
    padding-block: 0.35rem;
    border-bottom: 1px solid var(--shade);
  }

  .heaps :global(tr > *) {
    width: auto;
    min-width: 0;
    height: auto;
    padding: 0;
    border: none;
    box-shadow: none;
    font-size: clamp(0.75 * var(--narrow-rem), 3.4vw, 0.85rem);
    line-height: 1.3;
  }

  .heaps :global(td:first-child) {
    font-weight: 700;
  }

  .heaps :global(tr > :nth-child(6)) {
    grid-column: 1 / 5;
  }

  .heaps :global(tr > :nth-child(n + 6)) {
    color: var(--soft-ink);
  }
}
