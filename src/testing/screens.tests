// Reads what several screens have in common.
import test_tabs { BrowserTab, css }

// The name and the count on each tile in ".crate" or ".cloth".
pub fn tiles(tab: BrowserTab, side: Str) -> List<Text> {
  (names, counts) = (tab.texts(css("{side} .tile b")), tab.texts(css("{side} .count")))
  List.filled_by(names.size, i => "{names[i]} {counts[i]}")
}

// Each of a table's rows, with bars between its cells.
pub fn table_rows(tab: BrowserTab) -> List<Text> {
  cells = tab.texts(css("tbody td"))
  cells.chunks(tab.count(css("thead th"))).map(row => row.join(" | "))
}
