// A member's box beside the swap table. Pressing a vegetable puts one in the tray, and nothing is
// sent until the member confirms the whole tray.
import widgets/toasts
import ../../share/ideas { affordable }
import ../../share/produce { Move, MoveCount }
import ../../share/refusal { no_swaps_left }
import ../../share/shelves { Shelf }
import ../../src/boxes { MyBox }
import ../../src/swaps
import ./history { History }
import ./ideas_section { IdeasSection }
import ./tiles { Cloth, Crate, TileButton, Tiles }
import ./tray { Tray }
import ./week_parts { points }

// `while_picking` is drawn for as long as there's something in the tray.
pub view Stall(box: MyBox, while_picking: view()) {
  var moves: List<Move> = []
  live in_box = box.shelves.filter(shelf => shelf.in_box > 0)
  live on_table = box.shelves.filter(shelf => shelf.on_table > 0)
  live ideas = if box.has_swaps_left { affordable(box.shelves, box.spare_points) } else { [] }

  // Meanwhile the tray can't be changed, so that it shows just what was sent.
  live is_sending = not Server.swaps.make.pending.is_empty()

  fn swap() {
    _ = await Server.swaps.make(box.week.id, @moves)
    @moves = []
    toasts.show("Swapped!", kind: :success)
  }

  if box.swaps.is_empty() {
    <p class="muted">
      "Give what you won't eat, and spend its points on the table before the cutoff. "
      "If you like your box as it is, there's nothing to do."
    </p>
  }
  if not box.has_swaps_left { <p class="alert warning">{no_swaps_left}</p> }
  <fieldset class="stall" disabled={@is_sending or not box.has_swaps_left}>
    <Crate>
      view corner() { <p class="pill">"{points(box.spare_points)} to spend"</p> }
      if @in_box.is_empty() { <p class="empty">"You've given everything away."</p> }
      <Tiles>
        for shelf in @in_box {
          <TileButton
            verb="Give"
            shelf={shelf}
            count={shelf.in_box}
            picked={-picked(@moves, shelf)}
            on.click={add_move(edit @moves, shelf.move(-1))}
          />
        }
      </Tiles>
    </Crate>
    <Cloth>
      view corner() {
        <a class="pill" href="#ideas">"{@ideas.size.with_noun("swap", "swaps")} you can afford"</a>
      }
      if @on_table.is_empty() {
        <p class="empty">
          "The table is bare. You can give something now, and spend the points later."
        </p>
      }
      <Tiles>
        for shelf in @on_table {
          <TileButton
            verb="Take"
            shelf={shelf}
            count={shelf.on_table}
            picked={picked(@moves, shelf)}
            on.click={add_move(edit @moves, shelf.move(1))}
          />
        }
      </Tiles>
    </Cloth>
  </fieldset>
  if box.has_swaps_left {
    <IdeasSection box={box} ideas={@ideas} is_sending={@is_sending} on.pick={@moves = value}/>
  }
  <History box={box}/>
  if not @moves.is_empty() {
    while_picking()
    <Tray
      box={box}
      moves={@moves}
      is_sending={@is_sending}
      on.adjust={add_move(edit @moves, value)}
      on.clear={@moves = []}
      on.swap={await swap()}
    />
  }
}

fn picked(moves: [Move], shelf: Shelf) -> Int {
  moves.first_where(move => move.name == shelf.name)?.count else 0
}

// Each vegetable has at most one move, so giving and taking the same one cancel out.
fn add_move(edit moves: List<Move>, added: Move) {
  at = moves.find_where(move => move.name == added.name) else return moves.push(added)
  match MoveCount.of(moves[at].count + added.count) {
    some(count) => moves[at] = Move { ..added, count }
    none => _ = moves.remove(at)
  }
}
