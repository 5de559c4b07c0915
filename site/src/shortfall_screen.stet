// A farmer says what's missing, sees which boxes that would change, and saves it.
import calls
import router
import unicode
import extra/data_table { Column, column }
import widgets/toasts
import ../../share/produce { Item, Missing }
import ../../share/shortage { counted }
import ../../src/harvest { Report }
import ../../src/overview { Overview }
import ../../src/shortfalls { BoxChange, Preview }
import ../../src/tally { Tally }
import ./layout { Field, Shell }
import ./shortfall_list { ShortfallList }
import ./week_parts { day_name, points }

view ShortfallScreen(id: Text) at "/weeks/{id}/shortfall" in Shell {
  live week = await Server.overview.one(id)

  <title>"Record a shortfall"</title>
  <hgroup>
    <h1>"Record a shortfall"</h1>
    <p>"For " <a href="/weeks/{id}">{day_name(@week.heading.pickup)}</a></p>
  </hgroup>
  if not @week.shortfalls.is_empty() {
    <section>
      <h2>"Already recorded"</h2>
      <ShortfallList shortfalls={@week.shortfalls}/>
    </section>
  }
  if @week.may_change_shortfalls {
    <Recording week={@week}/>
  } else {
    <p class="alert warning">
      "Shortfalls are recorded from a posted week's cutoff until noon UTC on the day after pickup."
    </p>
  }
}

data Proposal { report: Report, preview: Preview }

// The preview doesn't follow what others do, so that a save sends just what the farmer has read.
view Recording(week: Overview) {
  var proposal: Proposal? = none

  fn look(report: Report) {
    preview = await Server.shortfalls.preview(week.heading.id, report)
    @proposal = Proposal { report, preview }
  }

  fn save(shown: Proposal) {
    id = week.heading.id
    _ = await Server.shortfalls.record(id, shown.report, shown.preview) catch error {
      if error.kind is :invalid {
        await look(shown.report) catch _ { @proposal = none }
      }

      fail error
    }

    toasts.show("The shortfall has been recorded.", kind: :success)
    router.push("/weeks/{id}")
  }

  <div hidden={@proposal is not none}>
    <ReportForm tallies={week.tallies} on.look={await look(value)}/>
  </div>
  if @proposal is some(proposal) {
    <section class="stack" tabindex="-1" autofocus>
      <Changes report={proposal.report} changes={proposal.preview.changes}/>
      <div class="row">
        <button on.click={@proposal = none}>"Back"</button>
        <button class="primary" on.click={await save(proposal)}>"Save this shortfall"</button>
      </div>
    </section>
  }
}

view ReportForm(tallies: List<Tally>, on.look: Report) {
  var choice = "none"

  fn look(vegetable: Text, missing: Missing, added: Item?) {
    substitute = match @choice.strip_prefix("listed ") {
      some(name) => {
        listed =
          tallies.first_where(it => it.name == name) else fail calls.invalid("Choose a substitute.")
        some(Item { name: listed.name, unit: listed.unit, points: listed.points })
      }
      none => added.map(item => Item { ..item, name: unicode.trim(item.name) })
    }

    await on.look(Report { vegetable, missing, substitute })
  }

  <form class="card short-form" on.submit={await look(form)}>
    <label>
      "Vegetable"
      <select name="vegetable" required>
        <option value="">"Choose one"</option>
        for tally in tallies {
          <option value={tally.name}>"{tally.name} ({tally.unit})"</option>
        }
      </select>
    </label>
    <Field label="How many are missing" name="missing" type="number" required/>
    <label>
      "Substitute"
      <select value={edit @choice}>
        <option value="none">"None"</option>
        for tally in tallies if tally.missing == 0 {
          <option value="listed {tally.name}">
            "{tally.name} ({tally.unit}, {points(tally.points)})"
          </option>
        }
        <option value="new">"A new vegetable"</option>
      </select>
    </label>
    if @choice == "new" {
      <Field label="Name" name="added.name" required autocomplete="off"/>
      <Field label="Unit" name="added.unit" required placeholder="bunch"/>
      <Field label="Points" name="added.points" type="number" required/>
    }
    <button class="primary">"See who goes short"</button>
  </form>
}

view Changes(report: Report, changes: List<BoxChange>) {
  live columns: List<Column> = [
    column("number", "Number"),
    column("name", "Member", cell_class: "wrap"),
    column("lost", "Loses {report.vegetable}"),
  ] + if report.substitute is some(item) { [column("received", "Gets {item.name}")] } else { [] }
  live table = data_table.table(changes, change => "{change.number}", @columns, is_paged: false)

  <hgroup>
    <h2>"{counted(report.missing, report.vegetable)} missing"</h2>
    <p>
      if changes.is_empty() {
        "The leftovers cover it, so no box would change."
      } else {
        "{changes.size.with_noun("box", "boxes")} would change. Members are emailed when you save."
      }
    </p>
  </hgroup>
  if not changes.is_empty() {
    <data_table.Table table={@table} label="Boxes that would change" cards={false}>
      view cell(change, field) {
        match field {
          "number" => "#{change.number}"
          else => "{@table.cell_text(change, field)}"
        }
      }
    </data_table.Table>
  }
}
