// A share is one box a week. Farmers start and end them.
import calls
import server/backend { Staff, Tx }
import ./state { State }
import ./week { Week }

export mutation set(_: Staff, edit db: State, edit tx: Tx, id: Text, has_share: Bool) {
  person = tx.members.get(id) else fail calls.not_found("That account no longer exists.")
  if not has_share { return end(edit db, id, tx.now) }
  if person.disabled {
    fail calls.invalid("Enable their account before you give them a share.")
  }

  start(edit db, id, tx.now)
}

// The member also gets a box in each week that's open.
pub fn start(edit db: State, member: Str, now: Moment) {
  if not db.shares.has(member) { db.shares.insert(member, now) }
  for id in db.weeks.all().keys() {
    var week = open_week(db, id, now) else continue
    week.market.add_box(member)
    db.weeks.put(id, week)
  }
}

// The member keeps any box that's final, or that they've swapped from.
pub fn end(edit db: State, member: Str, now: Moment) {
  db.shares.remove(member)
  for id in db.weeks.all().keys() {
    var week = open_week(db, id, now) else continue
    week.market.remove_unswapped_box(member)
    db.weeks.put(id, week)
  }
}

fn open_week(db: State, id: Str, now: Moment) -> Week? {
  week = try db.weeks.get(id)
  if week.stage(now) is :open { week } else { none }
}
