// What `State.rules` asks about a week's shortfalls. Like week_rules.stet, these read the fields
// themselves.
import ./amounts { is_sound }
import ./harvest { Harvest }
import ./shortfall { Shortfall }
import ./state { State }
import ./week { Week }
import ./week_rules { is_closed }

pub spec fn saved_harvest(db: State, id: Str, week: Week) -> Harvest {
  Harvest { market: week.market, shortfalls: db.shortfalls.row(id) else [] }
}

// Whether shortfalls are only in sealed weeks, and each took only what was there.
pub spec fn are_shortfalls_sound(db: State) -> Bool {
  every id: Text {
    if db.shortfalls.row(id) is not none {
      db.weeks.row(id) is some(week) and week.is_sealed and is_sound(saved_harvest(db, id, week))
    }
  }
}

// From when a posted week closes until noon UTC on the day after its pickup.
pub fn is_in_hours(saved: Week?, now: Moment) -> Bool {
  some(week) = saved else return false
  is_closed(week, now) and now < week.pickup.start_of_day() + 24h + 12h
}

// Whether at most one has been added to the end or taken off it, and the rest are as they were.
pub fn differ_by_latest(before: [Shortfall], after: [Shortfall]) -> Bool {
  kept = min(before.size, after.size)
  max(before.size, after.size) <= kept + 1 and every i in 0..kept { before[i] == after[i] }
}

// Whether the one that was added to the end of a week's, or taken off it, reaches no ticked box.
pub fn spares_ticked_boxes(before: [Shortfall], after: [Shortfall], db: State, id: Str) -> Bool {
  longer = if after.size > before.size { after } else { before }
  latest = longer.last() else return true
  every member, _ in latest.losses { not db.packed.has((id, member)) }
}
