// What `State.rules` asks about a week's shortfalls. Like week_rules.stet, these read the fields
// themselves.
import ./harvest { Harvest }
import ./shortfall { Shortfall }
import ./state { State }
import ./week { Week }

pub spec fn saved_harvest(db: State, id: Str, week: Week) -> Harvest {
  Harvest { market: week.market, shortfalls: db.shortfalls.row(id) else [] }
}

// From a posted week's cutoff until noon UTC on the day after its pickup.
pub fn is_in_hours(saved: Week?, now: Moment) -> Bool {
  some(week) = saved else return false
  week.is_posted and week.cutoff <= now < week.pickup.start_of_day() + 24h + 12h
}

// Whether at most one has been added to the end or taken off it, and the rest are as they were.
pub fn differ_by_latest(before: [Shortfall], after: [Shortfall]) -> Bool {
  kept = min(before.size, after.size)
  max(before.size, after.size) <= kept + 1 and every i in 0..kept { before[i] == after[i] }
}

// Whether those that were added to the end, or taken off it, only reach boxes that may change.
pub fn changes_only(before: [Shortfall], after: [Shortfall], may_change: fn(Str) -> Bool) -> Bool {
  changed = if after.size > before.size { after[before.size..] } else { before[after.size..] }
  changed.all(shortfall => {
    every member, _ in shortfall.losses { may_change(member) }
  })
}
