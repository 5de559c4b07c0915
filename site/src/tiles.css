.crate, .cloth { display: block; padding: clamp(.6rem, 2vw, 1.1rem); border: 0; border-radius: 18px }

/* The box is made of wooden slats, and the table has a gingham cloth. */
.crate {
  --accent-color: light-dark(#9a4d12, #f0b27a);
  --slat: light-dark(#f1e0c2, #33291b);
  background: repeating-linear-gradient(var(--slat) 0 52px, light-dark(#e6cfa8, #271f14) 52px 55px);
}

.cloth {
  --accent-color: light-dark(#2f6b28, #9fd68f);
  --check: light-dark(#5a9e4622, #5a9e4618);
  background:
    repeating-linear-gradient(var(--check) 0 18px, transparent 18px 36px),
    repeating-linear-gradient(90deg, var(--check) 0 18px, transparent 18px 36px),
    light-dark(#f1f7e8, #182016);
}

header { display: flex; flex-wrap: wrap; align-items: center; justify-content: space-between; min-height: 2rem; margin-bottom: .7rem }

.tiles { display: grid; grid-template-columns: repeat(auto-fill, minmax(6.4rem, 1fr)); gap: .55rem }

.tile {
  --picture: 3.6rem;
  position: relative;
  display: flex;
  flex-direction: column;
  align-items: center;
  gap: .15rem;
  padding: .8rem .4rem .5rem;
  border: 2px solid transparent;
  border-radius: 12px;
  background: var(--card);
  box-shadow: 0 1px 3px #0002;
  line-height: 1.25;
  text-align: center;
  overflow-wrap: anywhere;
  opacity: 1;
}

.tile small { margin-bottom: .35rem; color: var(--muted-foreground) }
.tile.picked, button.tile:hover { border-color: var(--accent-color) }
.tile.gone :global(.picture) { filter: grayscale(1); opacity: .4 }
.count { position: absolute; top: .3rem; inset-inline-start: .45rem; font-weight: 700 }

.verb {
  align-self: stretch;
  margin-top: auto;
  padding: .3rem;
  border-radius: 8px;
  background: color-mix(in srgb, var(--accent-color) 10%, transparent);
  color: var(--accent-color);
  font-size: .85rem;
  font-weight: 600;
}

.picked .verb { background: var(--accent-color); color: var(--card) }
