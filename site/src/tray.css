.tray {
  --picture: 1.4rem;
  position: sticky;
  bottom: 1rem;
  z-index: 2;
  display: grid;
  grid-template-columns: 1fr 1fr auto;
  gap: .6rem 1.25rem;
  padding: .9rem 1.1rem;
  border: 2px solid var(--primary);
  border-radius: 18px;
  background: var(--card);
  box-shadow: 0 10px 36px #0004;
}

h3 { margin-bottom: .45rem; font: 600 .9rem var(--font-sans) }
.picks { --gap: .35rem; max-height: 18vh; overflow: auto }
.picks button { max-width: 100%; height: auto; padding-block: .2rem; white-space: normal; text-align: start }
.verdict { display: grid; justify-items: end; align-content: space-between; gap: .4rem }

/* A phone has its navigation along the bottom. */
@media (width < 48rem) {
  .tray { bottom: 4.5rem; grid-template-columns: minmax(0, 1fr) minmax(0, 1fr); column-gap: .5rem; padding: .7rem }
  .verdict { grid-column: 1 / -1; grid-template-columns: 1fr auto; justify-items: start; align-items: center; font-size: .85rem }
}
