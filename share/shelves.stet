// A market as one member sees it.
import ./produce { Move, MoveCount, Name, Points, Unit }

// How many of a vegetable are in the standard box, in this member's box, and on the table.
pub data Shelf {
  key name: Name,
  unit: Unit,
  points: Points,
  standard: Int,
  in_box: Int,
  on_table: Int,
}

pub fn Shelf.move(self, count: MoveCount) -> Move {
  Move { name: @name, unit: @unit, points: @points, count }
}
