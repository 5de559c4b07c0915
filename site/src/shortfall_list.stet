// A week's shortfalls, as farmers and packers see them.
import ../../share/shortage { counted }
import ../../src/tally { ShortfallTally }
import ./almanac { Picture }

// The children go beside the latest.
pub view ShortfallList(shortfalls: List<ShortfallTally>, children: view() = view() {}) {
  <ul class="list shortfalls">
    for at, shortfall in shortfalls {
      <li>
        <Picture name={shortfall.vegetable.name}/>
        <div>
          <b>"{counted(shortfall.missing, shortfall.vegetable.name)} missing"</b>
          <small>{describe(shortfall)}</small>
        </div>
        if at == shortfalls.size - 1 { children() }
      </li>
    }
  </ul>
}

fn describe(shortfall: ShortfallTally) -> Text {
  if shortfall.boxes == 0 { return "All from the leftovers, so no box changed." }
  from_leftovers = (shortfall.missing - shortfall.lost).with_commas()
  boxes = shortfall.boxes.with_noun("box", "boxes")
  sources = "{from_leftovers} from the leftovers, and {shortfall.lost.with_commas()} from {boxes}."
  item = shortfall.substitute else return sources
  instead = counted(shortfall.received, item.name)
  "{sources} {instead} instead, with {shortfall.picked.with_commas()} more to pick."
}
