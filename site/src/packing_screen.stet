// The packing list, which can be ticked off on a screen or printed.
import icons { Icon }
import extra/data_table { Column, column }
import ../../src/packing { PackingList }
import ./almanac { Picture }
import ./layout { Shell }
import ./packing_boxes { ChangedBoxes, StandardBoxes }
import ./tally_table { TallyTable }
import ./week_parts { Cutoff, Stat, WeekMenu, day_name }

view PackingScreen(edit week: Text? = none) at "/packing" in Shell {
  live weeks = await Server.packing.weeks()
  live list = await Server.packing.list(@week)

  <title>"Packing"</title>
  if @list is some(list) {
    <header>
      <hgroup>
        <h1>"Packing for {day_name(list.week.pickup)}"</h1>
        <Cutoff week={list.week}/>
      </hgroup>
      <WeekMenu weeks={@weeks} shown={list.week} on.pick={@week = value}/>
      <button class="no-print" on.click={Window.print()}>
        <Icon name={icons.printer}/>"Print"
      </button>
    </header>
    <Packing key={list.week.id} list={list}/>
  } else {
    <div class="empty">
      <Picture name="sprout"/>
      <h1>"There's nothing to pack yet"</h1>
      <p>"The list will be here once a farmer has posted a week."</p>
    </div>
  }
}

view Packing(list: PackingList) {
  live standard = list.boxes.filter(box => box.differences.is_empty())
  live changed = list.boxes.filter(box => not box.differences.is_empty())
  live totals: List<Column> = [
    column("in_boxes", "Into boxes", cell_class: "key-figure"),
    column("on_table", "Left over"),
    column("harvest", "Total"),
  ]

  if list.week.stage is :open {
    <p class="alert warning">
      "Members are still swapping, so this list may change. You can tick boxes off after the cutoff."
    </p>
  }
  <dl class="stats">
    <Stat label="Standard boxes" value={@standard.size}/>
    <Stat label="Changed boxes" value={@changed.size}/>
    <Stat label="Left to pack" value={list.boxes.count(box => box.packed_by is none)}/>
  </dl>
  <StandardBoxes week={list.week} boxes={@standard} tallies={list.tallies}/>
  <ChangedBoxes week={list.week} boxes={@changed}/>
  <section>
    <hgroup>
      <h2>"Check your totals"</h2>
      <p>"When every box is right, you'll have just this much left over."</p>
    </hgroup>
    <TallyTable label="Totals" tallies={list.tallies} totals={@totals}/>
  </section>
}
