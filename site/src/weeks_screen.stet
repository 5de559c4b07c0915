// A farmer's list of every week.
import locale
import extra/data_table { column }
import ../../src/overview
import ./almanac { Picture }
import ./layout { Shell }
import ./week_parts { StageBadge }

view WeeksScreen() at "/weeks" in Shell {
  live weeks = await Server.overview.weeks()
  live columns = [
    column("pickup", "Pickup"),
    column("stage", "Status"),
    column("pictures", "Standard box", cell_class: "wrap", has_data: false),
    column("boxes", "Boxes"),
    column("changed_boxes", "Changed"),
  ]
  live table = data_table.table(@weeks, week => week.id, @columns, default_sort: "-pickup")

  <title>"Weeks"</title>
  <header>
    <h1>"Weeks"</h1>
    <a class="button primary" href="/weeks/new">"Plan a week"</a>
  </header>
  <data_table.Table table={@table} label="All weeks" empty="No week has been planned yet.">
    view cell(week, field) {
      match field {
        "pickup" => <a class="row-link" href="/weeks/{week.id}">
          {locale.date(week.pickup, :full)}
        </a>
        "stage" => <StageBadge stage={week.stage}/>
        "pictures" => <span class="row" role="img" aria-label={locale.list(week.in_box)}>
          for name in week.in_box { <Picture name={name}/> }
        </span>
        else => "{@table.cell_text(week, field)}"
      }
    }
  </data_table.Table>
  if @table.page_count > 1 { <data_table.Footer table={@table}/> }
}
