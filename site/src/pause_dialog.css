/* A narrow window may well have a keyboard, so it takes a touch screen too to make a phone. */
@media (hover: none) and (max-width: 48rem) {
  .keys {
    display: none;
  }
}

/* A short window has room for only two rows of buttons. */
@media (max-height: 320px) {
  button {
    padding-inline: 0.5rem;
    font-size: 0.8rem;
  }
}
