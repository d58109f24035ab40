:global(dialog.eye-chart) {
  width: 44rem;
  max-width: calc(100vw - 1.5 * var(--narrow-rem));
  padding: clamp(var(--narrow-rem), 3.5vw, 2rem);
}

button {
  position: absolute;
  top: 0.75rem;
  right: calc(0.75 * var(--narrow-rem));
  z-index: 1;
}

/* The heading keeps clear of the button. */
:global(dialog.eye-chart h2) {
  padding-right: 2.75rem;
}
