// The rules about a week's shortfalls. That they spare ticked boxes is in packing_rules.stet.
import server/saved_state { Tx }
import ./amounts { is_sound }
import ./harvest { Harvest }
import ./roles { Role }
import ./shortfall { Shortfall }
import ./state { State }
import ./week { Week }
import ./week_rules { is_closed }

pub fn enforce(before: State, after: State, edit tx: Tx) {
  is_farmer = tx.role >= Role.farmer.rank()
  in_hours = after.shortfalls.all_changes(before.shortfalls, (id, _, _) => {
    is_farmer and is_in_hours(before.weeks.get(id), tx.now)
  })

  kept_hours = tx.keeps_rule("only a farmer changes shortfalls, and only in their hours", in_hours)
  proved require kept_hours

  only_latest = after.shortfalls.all_changes(before.shortfalls, (_, was, listed) => {
    differ_by_latest(was else [], listed else [])
  })

  kept_order = tx.keeps_rule("only a week's latest shortfall comes or goes", only_latest)
  proved require kept_order

  // This would have to read every row, so it's proved and never run.
  if not tx.skips_proof {
    proved require if are_shortfalls_sound(before) { are_shortfalls_sound(after) }
  }
}

pub spec fn saved_harvest(db: State, id: Str, week: Week) -> Harvest {
  Harvest { market: week.market, shortfalls: db.shortfalls.row(id) else [] }
}

// Whether shortfalls are only in sealed weeks, and each took only what was there.
spec fn are_shortfalls_sound(db: State) -> Bool {
  every id: Text {
    if db.shortfalls.row(id) is not none {
      db.weeks.row(id) is some(week) and week.is_sealed and is_sound(saved_harvest(db, id, week))
    }
  }
}

// From when a posted week closes until noon UTC on the day after its pickup.
pub fn is_in_hours(saved: Week?, now: Moment) -> Bool {
  some(week) = saved else return false
  is_closed(week, now) and now < week.pickup.start_of_day() + 24h + 12h
}

// Whether at most one has been added to the end or taken off it, and the rest are as they were.
fn differ_by_latest(before: [Shortfall], after: [Shortfall]) -> Bool {
  kept = min(before.size, after.size)
  max(before.size, after.size) <= kept + 1 and every i in 0..kept { before[i] == after[i] }
}
