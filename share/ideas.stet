// The swaps that a member can afford right now. Each takes one item from the table.
import ./produce { Move }
import ./shelves { Shelf }

// `mix` is for what the member can only afford by giving up several kinds of vegetable.
pub type Payment = spare_points | giving(name: Text) | mix

pub data Idea { payment: Payment, given: List<Move>, taken: Move }

pub fn Idea.moves(self) -> List<Move> { @given + [@taken] }

pub fn affordable(shelves: [Shelf], spare_points: Int) -> List<Idea> {
  on_table = shelves.filter(shelf => shelf.on_table > 0)
  on_table.flat_map(wanted => ways_to_get(wanted, shelves, spare_points))
}

fn ways_to_get(wanted: Shelf, shelves: [Shelf], spare_points: Int) -> List<Idea> {
  (taken, short) = (wanted.move(1), wanted.points - spare_points)
  owned = shelves.filter(shelf => shelf.in_box > 0 and shelf.name != wanted.name)
  var ideas = List<Idea>()
  if short <= 0 {
    ideas.push(Idea { payment: :spare_points, given: [], taken })
  }

  // Someone who has the points may still want to be rid of a vegetable, so each of these gives one.
  for shelf in owned {
    given = enough_for(max(1, short), [shelf]) else continue
    ideas.push(Idea { payment: :giving(shelf.name), given, taken })
  }

  if ideas.is_empty() and enough_for(short, owned) is some(given) {
    ideas.push(Idea { payment: :mix, given, taken })
  }

  ideas
}

// Gives up the dearest items first, so that none of those chosen could be left out.
fn enough_for(points: Int, owned: [Shelf]) -> List<Move>? {
  var given = List<Move>(), short = points
  for shelf in owned.sorted_by(it => -it.points) {
    count = min(shelf.in_box, short.ceil_div(shelf.points))
    given.push(shelf.move(-count))
    short -= count * shelf.points
    if short <= 0 { return given }
  }

  none
}
