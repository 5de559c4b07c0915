// A farmer plans a week as a draft, and posts it. They can adjust it until its cutoff.
import calls { Edit, Seen }
import time
import unicode
import server/backend { Now, Staff, Tx }
import ../share/produce { Offer }
import ./access
import ./announcements
import ./market { Market, OfferRefusal }
import ./state { State }
import ./week { Note, Week, end_of_day }

const max_days_to_pickup = 31

pub data Plan { pickup: time.Date, cutoff: Moment, note: Note, offers: List<Offer> }

pub fn plan_of(week: Week) -> Plan {
  Plan { pickup: week.pickup, cutoff: week.cutoff, note: week.note, offers: week.market.offers() }
}

// `swapped` has the vegetables whose terms are fixed.
pub data EditablePlan { plan: Plan, swapped: List<Offer> }

export query get(farmer: Staff, db: State, now: Now, id: Text) -> EditablePlan {
  week = access.week_to_change(db, farmer, id, now)
  swapped = week.market.sorted_crops().filter(crop => crop.is_swapped())
  EditablePlan { plan: plan_of(week), swapped: swapped.map(crop => crop.offer) }
}

// The plan with the latest pickup day, which a new one starts from.
export query latest(farmer: Staff, db: State) -> Plan? {
  access.latest_week(db, farmer).map(week => plan_of(week))
}

export mutation create(_: Staff, edit db: State, edit tx: Tx, plan: Plan) -> Text {
  id = tx.new_id()
  check_plan(db, id, plan, tx.now)
  db.weeks.insert(id, planned_week(plan, Market(), is_posted: false))
  id
}

export mutation revise(
  farmer: Staff,
  edit db: State,
  edit tx: Tx,
  id: Text,
  change: Edit<Plan>,
) -> Plan {
  week = access.week_to_change(db, farmer, id, tx.now)
  plan = change.over(plan_of(week))
  check_plan(db, id, plan, tx.now)
  revised = planned_week(plan, week.market, week.is_posted)
  db.weeks.put(id, revised)
  plan_of(revised)
}

// Gives a box to everyone who has a share, tells them, and opens the table.
export mutation post(farmer: Staff, edit db: State, edit tx: Tx, id: Text, seen: Seen<Plan>) {
  claim if succeeds and (old db).weeks.row(id)?.is_posted == false {
    db.weeks.row(id) is some(posted)
      and posted.is_posted
      and every who: Text { db.shares.row(who) is none or posted.market.members.has(who) }
  }

  var week = access.week_to_change(db, farmer, id, tx.now)
  seen.check_unchanged(plan_of(week))
  if week.is_posted { return }
  if week.cutoff <= tx.now {
    fail calls.invalid("Its cutoff has passed. Choose a later one first.")
  }

  check_pickup_is_near(week.pickup, week.cutoff)  // An earlier release may have saved the draft.
  spec draft = week.market
  for member in db.shares.all().keys() {
    invariant every who in week.market.members {
      draft.members.has(who) or db.shares.row(who) is not none
    }

    week.market.add_box(member)
    announcements.announce_posting(edit tx, id, member)
  }

  week.is_posted = true
  db.weeks.put(id, week)
}

export mutation close_now(farmer: Staff, edit db: State, edit tx: Tx, id: Text, seen: Seen<Plan>) {
  var week = access.week_to_change(db, farmer, id, tx.now)
  seen.check_unchanged(plan_of(week))
  if not week.is_posted { fail calls.invalid("That week hasn't been posted yet.") }
  week.cutoff = tx.now
  db.weeks.put(id, week)
}

export mutation delete(farmer: Staff, edit db: State, edit tx: Tx, id: Text, seen: Seen<Plan>) {
  week = access.week_to_change(db, farmer, id, tx.now)
  seen.check_unchanged(plan_of(week))
  if week.market.has_swaps() {
    fail calls.invalid("Members have begun to swap, so this week can't be deleted.")
  }

  db.weeks.remove(id)
}

fn planned_week(plan: Plan, market: Market, is_posted: Bool) -> Week {
  revised = market.with_offers(plan.offers) catch refusal { fail calls.invalid(explain(refusal)) }
  Week { pickup: plan.pickup, cutoff: plan.cutoff, note: plan.note, is_posted, market: revised }
}

fn explain(refusal: OfferRefusal) -> Text {
  match refusal {
    :already_swapped(name) => "Members have already swapped {name}, so only its extras can change."
    :extras_taken(name, count) =>
      "Members have already taken {count} of the extra {name}, so leave at least that many."
  }
}

fn check_plan(db: State, id: Str, plan: Plan, now: Moment) {
  if plan.cutoff <= now {
    fail calls.invalid("That time has already passed.", field: "cutoff")
  }

  if plan.cutoff > end_of_day(plan.pickup) {
    fail calls.invalid("Swaps have to close before the boxes are picked up.", field: "cutoff")
  }

  check_pickup_is_near(plan.pickup, plan.cutoff)
  if db.weeks.find(it => it.pickup, plan.pickup) is some((other_id, _)) and other_id != id {
    fail calls.invalid("There's already a box for that day.", field: "pickup")
  }

  if not plan.offers.any(offer => offer.per_box > 0) {
    fail calls.invalid("Put at least one vegetable in the standard box.")
  }

  var names = Set<Text>()
  for offer in plan.offers {
    if not names.add(unicode.name_key(offer.name)) {
      fail calls.invalid("{offer.name} is listed twice.")
    }
  }
}

// A mistyped year couldn't be mended after the cutoff, and every new plan would start from it.
fn check_pickup_is_near(pickup: time.Date, cutoff: Moment) {
  if time.days_between(time.date(cutoff), pickup) > max_days_to_pickup {
    fail calls.invalid(
      "The pickup day can't be more than {max_days_to_pickup} days after the day that swaps close, in UTC.",
      field: "pickup",
    )
  }
}
