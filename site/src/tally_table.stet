// A table with a row for each vegetable, and whichever of its totals a screen needs.
import extra/data_table { Column }
import ../../src/tally { Tally }
import ./week_parts { Vegetable }

pub view TallyTable(label: Str, tallies: List<Tally>, totals: List<Column>) {
  live columns = [data_table.column("name", "Vegetable", cell_class: "wrap")] + totals
  live table = data_table.table(tallies, tally => tally.name, @columns, is_paged: false)

  <data_table.Table table={@table} label={label} cards={false} class="pin-first">
    view cell(tally, field) {
      match field {
        "name" => <Vegetable name={tally.name} unit={tally.unit}/>
        else => "{@table.cell_text(tally, field)}"
      }
    }
  </data_table.Table>
}
