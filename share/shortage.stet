// What one shortfall did to a member's own box, and how they're told.
import ./produce { Item }

pub data Shortage { vegetable: Item, lost: Int, substitute: Item?, received: Int }

pub fn Shortage.describe(self) -> Text {
  short = "{counted(@lost, @vegetable.name)} {if @lost == 1 { "was" } else { "were" }} short"
  item = @substitute else return "{short}."
  "{short}, and {counted(@received, item.name)} came instead."
}

pub fn counted(count: Int, name: Str) -> Text { "{count.with_commas()} × {name}" }
