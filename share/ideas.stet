// The swaps that a member can afford right now. Each takes one item from the table.
import ./produce { Move }
import ./shelves { Shelf, are_different }

// `mix` is for what the member can only afford by giving up several kinds of vegetable.
pub type Payment = spare_points | giving(name: Text) | mix

pub data Idea { payment: Payment, given: List<Move>, taken: Move }

pub fn Idea.moves(self) -> List<Move> { @given + [@taken] }

// Whether it takes something that's on the table, for other things that are in the box, and is paid
// for.
pub spec fn Idea.is_possible(self, shelves: [Shelf], spare_points: Int) -> Bool {
  is_on_table = any shelf in shelves { shelf.on_table > 0 and @taken == shelf.move(1) }
  is_on_table
    and are_in_box(@given, shelves)
    and (every move in @given { move.name != @taken.name })
    and @taken.points <= spare_points + worth(@given)
}

spec fn are_in_box(given: [Move], shelves: [Shelf]) -> Bool {
  every i, move in given {
    (any shelf in shelves { is_from(move, shelf) })
      and every j in 0..i { given[j].name != move.name }
  }
}

spec fn is_from(move: Move, shelf: Shelf) -> Bool {
  move == shelf.move(move.count) and -shelf.in_box <= move.count < 0
}

spec fn worth(given: [Move]) -> Int { -given.sum(move => move.points * move.count) }

// Whether giving up everything else in the box would pay for one.
spec fn is_within_reach(wanted: Shelf, shelves: [Shelf], spare_points: Int) -> Bool {
  others = shelves.filter(shelf => shelf.in_box > 0 and shelf.name != wanted.name)
  wanted.points <= spare_points + others.sum(shelf => shelf.in_box * shelf.points)
}

pub fn affordable(shelves: [Shelf], spare_points: Int) -> List<Idea> {
  claim if are_different(shelves) {
    every idea in result { idea.is_possible(shelves, spare_points) }
  }

  // There's an idea for everything on the table that the member could get.
  claim every wanted in shelves {
    if wanted.on_table > 0 and is_within_reach(wanted, shelves, spare_points) {
      any idea in result { idea.taken.name == wanted.name }
    }
  }

  on_table = shelves.filter(shelf => shelf.on_table > 0)
  on_table.flat_map(wanted => ways_to_get(wanted, shelves, spare_points))
}

fn ways_to_get(wanted: Shelf, shelves: [Shelf], spare_points: Int) -> List<Idea> {
  claim if are_different(shelves) and shelves.has(wanted) and wanted.on_table > 0 {
    every idea in result { idea.is_possible(shelves, spare_points) }
  }

  claim if is_within_reach(wanted, shelves, spare_points) {
    result.size > 0 and result[0].taken.name == wanted.name
  }

  (taken, short) = (wanted.move(1), wanted.points - spare_points)
  owned = shelves.filter(shelf => shelf.in_box > 0 and shelf.name != wanted.name)
  var ideas = List<Idea>()
  if short <= 0 {
    ideas.push(Idea { payment: :spare_points, given: [], taken })
  }

  // Someone who has the points may still want to be rid of a vegetable, so each of these gives one.
  for shelf in owned {
    given = enough_for(max(1, short), [shelf]) else continue
    ideas.push(Idea { payment: :giving(shelf.name), given, taken })
  }

  if ideas.is_empty() and enough_for(short, owned) is some(given) {
    ideas.push(Idea { payment: :mix, given, taken })
  }

  ideas
}

// Gives up the dearest items first, so that none of those chosen could be left out.
fn enough_for(points: Int, owned: [Shelf]) -> List<Move>? {
  proved require points > 0 and every shelf in owned { shelf.in_box > 0 }
  claim (result is none) == (owned.sum(shelf => shelf.in_box * shelf.points) < points)
  claim if result is some(given) { worth(given) >= points }
  claim if result is some(given) and are_different(owned) { are_in_box(given, owned) }

  var given = List<Move>(), short = points
  dearest_first = owned.sorted_by(it => -it.points)
  for done, shelf in dearest_first {
    invariant given.size == done and short > 0 and short == points - worth(given)
    invariant worth(given) == dearest_first[..done].sum(it => it.in_box * it.points)
    invariant every i, move in given { is_from(move, dearest_first[i]) }

    count = min(shelf.in_box, short.ceil_div(shelf.points))
    given.push(shelf.move(-count))
    short -= count * shelf.points
    if short <= 0 { return given }
  }

  none
}
