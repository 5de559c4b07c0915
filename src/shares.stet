// A share is one box a week. Farmers start and end them.
import calls
import server/backend { Staff, Tx }
import ./numbers
import ./state { State }
import ./week { Week }
import ./week_rules { is_open }

export mutation set(_: Staff, edit db: State, edit tx: Tx, id: Text, has_share: Bool) {
  person = tx.members.get(id) else fail calls.not_found("That account no longer exists.")
  if not has_share { return end(edit db, id, tx.now) }
  if person.disabled {
    fail calls.invalid("Enable their account before you give them a share.")
  }

  start(edit db, id, tx.now)
}

// The member also gets a box in each open week that they haven't skipped, and a number if this is
// their first share.
pub fn start(edit db: State, member: Str, now: Moment) {
  claim db.shares.row(member) is not none
  claim every id: Text {
    is_after_start((old db).weeks.row(id), db.weeks.row(id), member, now)
  }

  if not db.shares.has(member) { db.shares.insert(member, now) }
  numbers.give(edit db, member)
  ids = db.weeks.all().keys()
  for done, id in ids {
    invariant every other: Text {
      (was, week) = ((old db).weeks.row(other), db.weeks.row(other))
      if ids[..done].has(other) {
        is_after_start(was, week, member, now)
      } else {
        identical(week, was)
      }
    }

    var week = open_week(db, id, now) else continue
    week.market.add_box(member)
    db.weeks.put(id, week)
  }
}

// The member keeps any box that's final, or that differs from the standard one. Their skips in open
// weeks are forgotten.
pub fn end(edit db: State, member: Str, now: Moment) {
  claim db.shares.row(member) is none
  claim every id: Text {
    is_after_end((old db).weeks.row(id), db.weeks.row(id), member, now)
  }

  // Nobody else's share changes, and nor does any history, tick or number.
  claim db.shares.differs_only_at((old db).shares, member)
  claim identical(db, State { ..old db, shares: db.shares, weeks: db.weeks })

  db.shares.remove(member)
  ids = db.weeks.all().keys()
  for done, id in ids {
    invariant every other: Text {
      (was, week) = ((old db).weeks.row(other), db.weeks.row(other))
      if ids[..done].has(other) {
        is_after_end(was, week, member, now)
      } else {
        identical(week, was)
      }
    }

    var week = open_week(db, id, now) else continue
    week.market.remove_standard_box(member)
    week.market.forget_skip(member)
    db.weeks.put(id, week)
  }
}

fn open_week(db: State, id: Str, now: Moment) -> Week? {
  week = try db.weeks.get(id)
  if week.stage(now) is :open { week } else { none }
}

// Whether an open week has the member's box, unless they've skipped it, and is otherwise as it was,
// and any other is untouched.
spec fn is_after_start(before: Week?, after: Week?, member: Str, now: Moment) -> Bool {
  if before is some(was) and is_open(was, now) {
    after is some(week)
      and is_same_for_others(was, week, member)
      and week.market.skipped.has(member) == was.market.skipped.has(member)
      and week.market.members.has(member) != was.market.skipped.has(member)
  } else {
    identical(after, before)
  }
}

// The same, but an open week has the member's box only if that differs from the standard one, and
// never their skip.
spec fn is_after_end(before: Week?, after: Week?, member: Str, now: Moment) -> Bool {
  if before is some(was) and is_open(was, now) {
    differs = any _, crop in was.market.crops { (crop.changes.get(member) else 0) != 0 }
    after is some(week)
      and is_same_for_others(was, week, member)
      and week.market.members.has(member) == differs
      and not week.market.skipped.has(member)
  } else {
    identical(after, before)
  }
}

// Whether the terms, the table and everyone else's box or skip are as they were.
spec fn is_same_for_others(was: Week, week: Week, member: Str) -> Bool {
  identical(week, Week { ..was, market: week.market })
    and identical(week.market.crops, was.market.crops)
    and every who: Text {
      who == member
        or (week.market.members.has(who) == was.market.members.has(who)
          and week.market.skipped.has(who) == was.market.skipped.has(who))
    }
}
