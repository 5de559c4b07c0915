// How vegetables are drawn in a member's box and on the table, before and after the cutoff.
import ../../share/produce { Item }
import ../../share/shelves { Shelf }
import ./almanac { Picture }
import ./week_parts { points }

// `corner` goes opposite the heading.
pub view Crate(children: view(), corner: view() = view() {}) {
  <section class="crate" aria-label="In your box">
    <header><h2>"In your box"</h2> corner()</header>
    children()
  </section>
}

pub view Cloth(children: view(), corner: view()) {
  <section class="cloth" aria-label="On the swap table">
    <header><h2>"On the swap table"</h2> corner()</header>
    children()
  </section>
}

pub view Tiles(children: view()) { <div class="tiles">children()</div> }

pub view Tile(item: Item, count: Int, children: view()) {
  <div class="tile" class.gone={count == 0}>
    <TileFace item={item} count={count}/>
    children()
  </div>
}

pub view TileButton(verb: Str, shelf: Shelf, count: Int, picked: Int, ...button) {
  <button
    class="plain tile"
    class.picked={picked > 0}
    aria-label="{verb} {shelf.name}"
    aria-description="{count} here, at {points(shelf.points)} each"
    disabled={picked >= count}
    ...
  >
    <TileFace item={shelf.item()} count={count}/>
    <span class="verb">
      if picked > 0 { "{verb} {picked} of {count}" } else { {verb} }
    </span>
  </button>
}

view TileFace(item: Item, count: Int) {
  <span class="count">"×{count}"</span>
  <Picture name={item.name}/>
  <b>{item.name}</b>
  <small>"{item.unit} · {item.points.with_noun("pt", "pts")}"</small>
}
