@import "stet/look";

@palette { color: #3d7a34; gray: warm }

:root {
  --radius: 12px;
  --font-size: 15px;
  --font-heading: "Iowan Old Style", "Palatino Linotype", Palatino, Georgia, serif;
  --background: light-dark(#fcfaf4, #171612);
  --card: light-dark(#fff, #26241f);
}

h1 { font-size: clamp(1.6rem, 4vw, 2.2rem) }
h2 { font: 700 1.4rem/1.25 var(--font-heading) }
.flow > section { border-color: var(--border) }
.brand { font-family: var(--font-heading); font-size: 1.2rem }
.account-link { color: inherit; text-decoration: none }
.key-figure { color: var(--primary-text); font-weight: 700 }
.skipped { overflow-wrap: anywhere }
.long-form { max-width: 56rem }
.short-form { max-width: 28rem }

.picture { flex: none; width: var(--picture, 2rem); height: var(--picture, 2rem) }
.vegetable { display: inline-flex; align-items: center; gap: .5rem }
.garland { --picture: 3.2rem; display: flex; justify-content: center; gap: .3rem }

/* The data table gives each column 120 pixels, which is too wide for the ten of a short week. */
@media (min-width: 60rem) {
  .harvest table { table-layout: auto; min-width: 0 }
  .harvest .vegetable { overflow-wrap: anywhere }
}

.porch > hgroup { margin-top: 6vh; text-align: center }
.porch > hgroup p { margin-inline: auto }
.porch .brand { font-size: 2.4rem; font-weight: 700; text-decoration: none }

.sign-in { width: 100%; max-width: 24rem; margin-inline: auto }
.signed-out { visibility: hidden }
.sign-in-again { width: 26rem; border: 0; background: none; box-shadow: none }
.sign-in-again[open] { display: grid; gap: 1rem }
.sign-in-again > .row { order: -1 }
.sign-in-again::backdrop { background: var(--background) }
fieldset[name=code] { display: contents }

.farm-note {
  margin-inline: 0;
  padding: .1rem 0 .1rem 1rem;
  border-inline-start: 3px solid var(--primary);
  font: italic 1.05rem/1.5 var(--font-heading);
  white-space: pre-line;
  overflow-wrap: anywhere;
}

.empty { --picture: 5rem }

@media print {
  .no-print { display: none }
}
