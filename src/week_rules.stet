// What `State.rules` asks about a change to a week, which is none before it's added and after it's
// removed. These read the fields themselves, so that they share no mistake with the mutations.
import time
import ./market { Market }
import ./week { Week }

pub fn is_open(week: Week, now: Moment) -> Bool {
  week.is_posted and not week.is_sealed and now < week.cutoff
}

pub fn is_closed(week: Week, now: Moment) -> Bool {
  week.is_posted and (week.is_sealed or week.cutoff <= now)
}

// Whether all that a farmer decides is as it was.
pub fn has_same_terms(before: Week?, after: Week?) -> Bool {
  (some(was), some(week)) = (before, after) else return false
  week.pickup == was.pickup
    and week.cutoff == was.cutoff
    and week.note == was.note
    and week.is_posted == was.is_posted
    and are_members_in(was.market, week.market)
    and are_members_in(week.market, was.market)
    and are_offers_in(was.market, week.market)
    and are_offers_in(week.market, was.market)
}

// A skipped box counts, since that's for its member to decide, as skip_rules.stet checks.
fn are_members_in(one: Market, other: Market) -> Bool {
  one.members.all(member => other.members.has(member) or other.skipped.has(member))
}

fn are_offers_in(one: Market, other: Market) -> Bool {
  every name, crop in one.crops { other.crops.get(name)?.offer == crop.offer }
}

// Whether the pickup is at most 31 days after the cutoff's day in UTC. A week that's already saved
// may keep its days, or close early, but can't be posted like that.
pub fn has_near_pickup(before: Week?, after: Week?, now: Moment) -> Bool {
  some(week) = after else return true
  is_as_saved = before is some(was)
    and week.pickup == was.pickup
    and week.is_posted == was.is_posted
    and (week.cutoff == was.cutoff or (was.is_posted and week.cutoff == now))

  is_as_saved or time.days_between(time.date(week.cutoff), week.pickup) <= 31
}

// Whether each vegetable that had been swapped is still there, with the same points, unit and
// standard amount. It has to stay swapped too, or the next change could alter those.
pub fn keeps_swapped_terms(before: Week?, after: Week?) -> Bool {
  some(was) = before else return true
  every name, crop in was.market.crops {
    crop.changes.size == 0
      or (after is some(week)
        and week.market.crops.get(name) is some(same)
        and same.changes.size > 0
        and same.offer.points == crop.offer.points
        and same.offer.unit == crop.offer.unit
        and same.offer.per_box == crop.offer.per_box)
  }
}
