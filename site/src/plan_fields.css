.offer {
  --picture: 2.75rem;
  display: grid;
  grid-template-columns: minmax(0, 3fr) minmax(0, 2fr) repeat(3, minmax(0, 1.2fr)) auto;
  gap: .5rem .75rem;
  padding-block: .7rem;
  border-top: 1px solid var(--border);
}

.offer small { display: block }
.offer > button { align-self: center }

@media (width < 44rem) {
  .offer { grid-template-columns: repeat(4, minmax(0, 1fr)) }
  .offer > .vegetable { grid-column: 1 / 4 }
  .offer > button { grid-area: 1 / 4; justify-self: end }
}
