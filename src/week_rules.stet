// The rules about a week's terms and its cutoff. In these checks, a week is none before it's added
// and after it's removed.
import time
import server/saved_state { Tx }
import ./market { Market }
import ./roles { Role }
import ./state { State }
import ./week { Week }

pub fn enforce(before: State, after: State, edit tx: Tx) {
  is_farmer = tx.role >= Role.farmer.rank()
  same_terms = after.weeks.all_changes(before.weeks, (_, was, week) => has_same_terms(was, week))
  kept_terms = tx.keeps_rule("only a farmer sets a week's terms", is_farmer or same_terms)
  proved require kept_terms

  are_near =
    after.weeks.all_changes(before.weeks, (_, was, week) => has_near_pickup(was, week, tx.now))
  kept_near = tx.keeps_rule("a pickup is planned within 31 days of its cutoff", are_near)
  proved require kept_near

  are_fixed =
    after.weeks.all_changes(before.weeks, (_, was, week) => keeps_swapped_terms(was, week))
  kept_fixed = tx.keeps_rule("a vegetable that has been swapped keeps its terms", are_fixed)
  proved require kept_fixed

  stays_posted = after.weeks.all_changes(
    before.weeks,
    (_, was, week) => was?.is_posted != true or week?.is_posted != false,
  )
  kept_posted = tx.keeps_rule("a posted week never becomes a draft again", stays_posted)
  proved require kept_posted

  in_time = after.weeks.all_changes(before.weeks, (_, earlier, week) => {
    some(was) = earlier else return true
    not was.is_posted or tx.now < was.cutoff or has_only_been_sealed(was, week)
  })

  kept_cutoff = tx.keeps_rule("a posted week doesn't change after its cutoff", in_time)
  proved require kept_cutoff
}

pub fn is_open(week: Week, now: Moment) -> Bool {
  week.is_posted and not week.is_sealed and now < week.cutoff
}

pub fn is_closed(week: Week, now: Moment) -> Bool {
  week.is_posted and (week.is_sealed or week.cutoff <= now)
}

// Whether all that a farmer decides is as it was.
fn has_same_terms(before: Week?, after: Week?) -> Bool {
  (some(was), some(week)) = (before, after) else return false
  week.pickup == was.pickup
    and week.cutoff == was.cutoff
    and week.note == was.note
    and week.is_posted == was.is_posted
    and are_members_in(was.market, week.market)
    and are_members_in(week.market, was.market)
    and are_offers_in(was.market, week.market)
    and are_offers_in(week.market, was.market)
}

// A skipped box counts, since that's for its member to decide, as skip_rules.stet checks.
fn are_members_in(one: Market, other: Market) -> Bool {
  one.members.all(member => other.members.has(member) or other.skipped.has(member))
}

fn are_offers_in(one: Market, other: Market) -> Bool {
  every name, crop in one.crops { other.crops.get(name)?.offer == crop.offer }
}

// Whether the pickup is at most 31 days after the cutoff's day in UTC. A week that's already saved
// may keep its days, or close early, but can't be posted like that.
fn has_near_pickup(before: Week?, after: Week?, now: Moment) -> Bool {
  some(week) = after else return true
  is_as_saved = before is some(was)
    and week.pickup == was.pickup
    and week.is_posted == was.is_posted
    and (week.cutoff == was.cutoff or (was.is_posted and week.cutoff == now))

  is_as_saved or time.days_between(time.date(week.cutoff), week.pickup) <= 31
}

// Whether each vegetable that had been swapped is still there, with the same points, unit and
// standard amount. It has to stay swapped too, or the next change could alter those.
fn keeps_swapped_terms(before: Week?, after: Week?) -> Bool {
  some(was) = before else return true
  every name, crop in was.market.crops {
    crop.changes.size == 0
      or (after is some(week)
        and week.market.crops.get(name) is some(same)
        and same.changes.size > 0
        and same.offer.points == crop.offer.points
        and same.offer.unit == crop.offer.unit
        and same.offer.per_box == crop.offer.per_box)
  }
}

fn has_only_been_sealed(was: Week, after: Week?) -> Bool {
  after == Week { ..was, is_sealed: was.is_posted }
}
