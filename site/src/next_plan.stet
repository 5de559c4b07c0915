// The plan that a farmer starts a new week from.
import locale
import time
import ../../src/planning { Plan }

const evening = time.TimeOfDay { hour: 20, minute: 0, second: 0, ms: 0 }

// Repeats the latest plan in the first later week whose cutoff is still to come. The cutoff keeps
// its time on the farmer's clock, even if the clocks change in between.
pub fn next_plan(latest: Plan?, now: Moment) -> Plan? {
  today = try locale.local_date(now)
  last = latest else return first_plan(today)
  last_day = try locale.local_date(last.cutoff)
  time_of_day = time.time_of_day(last.cutoff + try locale.utc_offset(last.cutoff))
  has_passed_today = (try locale.moment_at(today, time_of_day)) <= now
  soonest = time.days_between(last_day, today) + if has_passed_today { 1 } else { 0 }
  days = 7 * max(1, soonest.ceil_div(7))
  Plan {
    pickup: try last.pickup.plus_days(days),
    cutoff: try locale.moment_at(try last_day.plus_days(days), time_of_day),
    note: "",
    offers: last.offers,
  }
}

fn first_plan(today: time.Date) -> Plan? {
  cutoff = try locale.moment_at(try today.plus_days(5), evening)
  Plan { pickup: try today.plus_days(7), cutoff, note: "", offers: [] }
}
