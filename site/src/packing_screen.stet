// The packing list, which can be ticked off on a screen or printed.
import icons { Icon }
import extra/data_table { Column, column }
import ../../src/packing { PackingList }
import ./almanac { Picture }
import ./batches { sorted_for_packing }
import ./layout { Shell }
import ./packing_boxes { BatchOfBoxes, ChangedBoxes, StandardBoxes }
import ./shortfall_list { ShortfallList }
import ./tally_table { TallyTable }
import ./week_parts { Cutoff, Stat, WeekMenu, day_name }

view PackingScreen(edit week: Text? = none) at "/packing" in Shell {
  live weeks = await Server.packing.weeks()
  live list = await Server.packing.list(@week)

  <title>"Packing"</title>
  if @list is some(list) {
    <header>
      <hgroup>
        <h1>"Packing for {day_name(list.week.pickup)}"</h1>
        <Cutoff week={list.week}/>
      </hgroup>
      <WeekMenu weeks={@weeks} shown={list.week} on.pick={@week = value}/>
      <button class="no-print" on.click={Window.print()}>
        <Icon name={icons.printer}/>"Print"
      </button>
    </header>
    <Packing key={list.week.id} list={list}/>
  } else {
    <div class="empty">
      <Picture name="sprout"/>
      <h1>"There's nothing to pack yet"</h1>
      <p>"The list will be here once a farmer has posted a week."</p>
    </div>
  }
}

view Packing(list: PackingList) {
  live sorted = sorted_for_packing(list.boxes)
  live totals: List<Column> = [
    column("in_boxes", "Into boxes", cell_class: "key-figure"),
    column("on_table", "Left over"),
    column("harvest", "Total"),
  ]

  if list.week.stage is :open {
    <p class="alert warning">
      "Members are still swapping, so this list may change. You can tick boxes off after the cutoff."
    </p>
  }
  if not list.shortfalls.is_empty() {
    <section>
      <hgroup>
        <h2>"Short this week"</h2>
        <p>"The boxes and totals below already allow for these."</p>
      </hgroup>
      <ShortfallList shortfalls={list.shortfalls}/>
    </section>
  }
  <dl class="stats">
    <Stat label="Standard boxes" value={@sorted.standard.size}/>
    if not @sorted.batches.is_empty() {
      <Stat label="Boxes in batches" value={@sorted.batches.sum(batch => batch.boxes.size)}/>
    }
    <Stat label="Changed boxes" value={@sorted.changed.size}/>
    <Stat label="Left to pack" value={list.boxes.count(box => box.packed_by is none)}/>
  </dl>
  <StandardBoxes week={list.week} boxes={@sorted.standard} tallies={list.tallies}/>
  for batch in @sorted.batches key batch.boxes[0].member {
    <BatchOfBoxes week={list.week} batch={batch} tallies={list.tallies}/>
  }
  if @sorted.batches.is_empty() or not @sorted.changed.is_empty() {
    <ChangedBoxes week={list.week} boxes={@sorted.changed}/>
  }
  <section>
    <hgroup>
      <h2>"Check your totals"</h2>
      <p>"When every box is right, you'll have just this much left over."</p>
    </hgroup>
    <TallyTable label="Totals" tallies={list.tallies} totals={@totals}/>
  </section>
}
