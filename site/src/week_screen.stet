// A farmer's view of one week: what to harvest, and how the swapping is going.
import calls
import router
import extra/data_table { column }
import widgets/dialog
import ../../share/shortage { counted }
import ../../src/overview { Overview }
import ../../src/planning
import ../../src/shortfalls
import ./layout { Shell }
import ./shortfall_list { ShortfallList }
import ./tally_table { TallyTable }
import ./week_parts { Cutoff, FarmNote, Stat, day_name }

view WeekScreen(id: Text) at "/weeks/{id}" in Shell {
  live week = await Server.overview.one(id)
  live to_pick: List<data_table.Column> = if @week.shortfalls.is_empty() {
    [column("harvest", "To harvest", cell_class: "key-figure")]
  } else {
    [
      column("picked", "More to pick", cell_class: "key-figure"),
      column("missing", "Missing"),
      column("harvest", "Total"),
    ]
  }

  live totals: List<data_table.Column> = @to_pick + [
    column("points", "Points"),
    column("per_box", "Per box"),
    column("extras", "Extras"),
    column("given", "Given up"),
    column("taken", "Taken"),
    column("on_table", "On the table"),
  ]

  <title>{day_name(@week.heading.pickup)}</title>
  <header>
    <hgroup>
      <h1>"Box for {day_name(@week.heading.pickup)}"</h1>
      <Cutoff week={@week.heading}/>
    </hgroup>
    if @week.heading.stage is not :closed { <WeekButtons week={@week}/> }
    if @week.may_change_shortfalls {
      <a class="button" href="/weeks/{id}/shortfall">"Record a shortfall"</a>
    }
  </header>
  <FarmNote note={@week.plan.note}/>
  if @week.boxes == 0 and @week.skipped.is_empty() and @week.heading.stage is not :closed {
    <p class="alert warning">
      <span>"Nobody has a share yet. " <a href="/people">"Invite your members."</a></span>
    </p>
  }
  <dl class="stats">
    <Stat label="Boxes" value={@week.boxes}/>
    <Stat label="Changed by swaps" value={@week.changed_boxes}/>
    <Stat label="Points in a standard box" value={@week.tallies.sum(it => it.points * it.per_box)}/>
    <Stat label="Items on the table" value={@week.tallies.sum(it => it.on_table)}/>
  </dl>
  <Shortfalls week={@week}/>
  <section class="harvest">
    <hgroup>
      <h2>"Harvest list"</h2>
      <p>"Swaps only move vegetables around, so they never change what you need to pick."</p>
    </hgroup>
    <TallyTable label="Harvest" tallies={@week.tallies} totals={@totals}/>
  </section>
  if not @week.skipped.is_empty() {
    <section>
      <hgroup>
        <h2>"Skipped this week"</h2>
        <p>"The harvest and packing lists leave these boxes out."</p>
      </hgroup>
      <ul class="list skipped">
        for member in @week.skipped { <li>"#{member.number} {member.name}"</li> }
      </ul>
    </section>
  }
}

view Shortfalls(week: Overview) {
  fn take_back() {
    latest = week.shortfalls.last() else return
    question = "Take back the shortfall of {counted(latest.missing, latest.vegetable.name)}?"
    detail = "The boxes that it changed will be as they were, and their members will be emailed."
    if await dialog.confirm(question, detail: detail, accept: "Take it back") {
      await Server.shortfalls.take_back(week.heading.id, latest.id)
    }
  }

  if not week.shortfalls.is_empty() {
    <section>
      <h2>"Shortfalls"</h2>
      <ShortfallList shortfalls={week.shortfalls}>
        if week.may_change_shortfalls { <button on.click={await take_back()}>"Take back"</button> }
      </ShortfallList>
    </section>
  }
}

view WeekButtons(week: Overview) {
  live id = week.heading.id
  live decision = calls.deciding_on(week.plan)

  fn delete() {
    if await dialog.confirm("Delete this week?", accept: "Delete it", is_destructive: true) {
      await Server.planning.delete(@id, @decision.seen)
      router.replace("/weeks")
    }
  }

  fn close_swaps() {
    detail = "Every box will be final, and packing can begin. Swaps can't be opened again."
    if await dialog.confirm("Close swaps now?", detail: detail, accept: "Close them") {
      await Server.planning.close_now(@id, @decision.seen)
    }
  }

  <div class="row">
    if not week.has_swaps {
      <button class="ghost" on.click={await delete()}>"Delete"</button>
    }
    <a class="button" href="/weeks/{@id}/edit">"Edit"</a>
    if week.heading.stage is :draft {
      <button class="primary" on.click={await Server.planning.post(@id, @decision.seen)}>
        "Post to members"
      </button>
    } else {
      <button on.click={await close_swaps()}>"Close swaps now"</button>
    }
  </div>
}
