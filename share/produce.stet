// The words that the server and the page share. A form shows the message that follows a `where`.

pub type Name = Text
  where not it.is_blank() and it.char_count() <= 40, "Enter a name of up to 40 characters."

// What one of a vegetable is, such as "bunch" or "500 g".
pub type Unit = Text
  where not it.is_blank() and it.char_count() <= 20, "Enter a unit, such as bunch."

pub const max_count = 9999

// For one member in one week, including those that they've undone. Every swap is kept, and is sent
// with its box, so without a limit one member could fill the server's memory.
pub const max_swaps = 500

pub type Points = Int where 1 <= it <= 99, "Choose from 1 to 99 points."
pub type Count = Int where 0 <= it <= max_count, "Choose a number from 0 to 9,999."

// A farmer's terms for one vegetable: what one is worth, how many are in each standard box, and how
// many extras start on the table.
pub data Offer { key name: Name, unit: Unit, points: Points, per_box: Count, extras: Count }

// What one of a vegetable is, and what it's worth.
pub data Item { key name: Name, unit: Unit, points: Points }

pub fn Offer.item(self) -> Item { Item { name: @name, unit: @unit, points: @points } }

pub type Missing = Int where it >= 1, "Enter how many are missing, which is at least 1."

// Some of a vegetable on its way between a box and the table. `count` is positive if the member
// takes it, and negative if they give it. The unit and the points are those that the member saw.
pub data Move { key name: Name, unit: Unit, points: Points, count: MoveCount }

pub type MoveCount = Int
  where it != 0 and -max_count <= it <= max_count, "Swap from 1 to 9,999 of a vegetable."

pub fn Move.cost(self) -> Int { @points * @count }

// The points that are taken, less those that are given up.
pub fn cost(moves: [Move]) -> Int { moves.sum(move => move.cost()) }

// The moves that put everything back.
pub fn opposite(moves: [Move]) -> List<Move> {
  moves.map(move => Move { ..move, count: -move.count })
}
