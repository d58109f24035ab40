/* A narrow window may well have a keyboard, so it takes a touch screen too to make a phone. */
@media (hover: none) and (max-width: 48rem) {
  .keys {
    display: none;
  }
}
