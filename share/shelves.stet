// A market as one member sees it.
import ./produce { Item, Move, MoveCount, Name, Points, Unit, cost }
import ./refusal { Refusal }

// How many of a vegetable are in the standard box, in this member's box, and on the table.
pub data Shelf {
  key name: Name,
  unit: Unit,
  points: Points,
  standard: Int,
  in_box: Int,
  on_table: Int,
}

pub fn Shelf.item(self) -> Item { Item { name: @name, unit: @unit, points: @points } }

pub fn Shelf.move(self, count: MoveCount) -> Move {
  Move { name: @name, unit: @unit, points: @points, count }
}

pub spec fn are_different(shelves: [Shelf]) -> Bool {
  every i in 0..shelves.size {
    every j in 0..i { shelves[j].name != shelves[i].name }
  }
}

// What the server would say to these moves, so that the page can say it first. They have to be of
// different vegetables.
pub fn expected_refusal(shelves: [Shelf], spare_points: Int, moves: [Move]) -> Refusal? {
  if moves.is_empty() { return :nothing_to_swap }
  for move in moves {
    shelf =
      shelves.first_where(it => it.move(move.count) == move) else return :terms_changed(move.name)
    if move.count > shelf.on_table { return :not_on_table(move.name, shelf.on_table) }
    if -move.count > shelf.in_box { return :not_in_box(move.name, shelf.in_box) }
  }

  short = cost(moves) - spare_points
  if short > 0 { :too_few_points(short) } else { none }
}
