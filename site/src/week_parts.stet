// The parts that every screen about a week has.
import icons { Icon }
import locale
import time
import widgets/menus
import widgets/relative_time { RelativeTime }
import ../../share/produce { Move }
import ../../src/week { Heading, Stage }
import ./almanac { Picture }

pub fn day_name(day: time.Date) -> Text {
  "{locale.date(day, :weekday)}, {locale.date(day, :month_and_day)}"
}

pub fn points(count: Int) -> Text { count.with_noun("point", "points") }

pub fn listed(moves: [Move]) -> Text {
  locale.list(moves.map(move => "{move.count.abs()} × {move.name}"))
}

pub view StageBadge(stage: Stage) {
  match stage {
    :draft => <span class="badge warning">"Draft"</span>
    :open => <span class="badge success">"Open for swaps"</span>
    :closed => <span class="badge">"Closed"</span>
  }
}

pub view Cutoff(week: Heading) {
  live weekday = locale.moment_date(week.cutoff, :weekday)
  live when = "{@weekday}, {locale.moment_date(week.cutoff, :month_and_day)} at {locale.moment_time(week.cutoff)}"

  <p class="row cutoff">
    <StageBadge stage={week.stage}/>
    <span>
      if week.stage is :closed { "Swaps closed on {@when}" } else { "Swaps close on {@when}" }
    </span>
    if week.stage is :open { <b><RelativeTime at={week.cutoff}/></b> }
  </p>
}

// `weeks` is in order of pickup, and the menu has the latest first.
pub view WeekMenu(weeks: List<Heading>, shown: Heading, on.pick: Text) {
  if weeks.size > 1 {
    <menus.Menu class="no-print">
      view label() { <Icon name={icons.calendar}/>"Other weeks" }
      for week in weeks.reversed() {
        <menus.RadioItem checked={week.id == shown.id} on.click={on.pick(week.id)}>
          {locale.date(week.pickup)}
          if week.is_skipped { " " <span class="badge warning">"Skipped"</span> }
        </menus.RadioItem>
      }
    </menus.Menu>
  }
}

pub view FarmNote(note: Str) {
  if not note.is_blank() { <p class="farm-note">{note}</p> }
}

pub view Vegetable(name: Str, unit: Str) {
  <span class="vegetable">
    <Picture name={name}/>
    <span>"{name} " <small class="muted">{unit}</small></span>
  </span>
}

pub view Stat(label: Str, value: Int) {
  <div><dt>{label}</dt><dd>{value.with_commas()}</dd></div>
}
