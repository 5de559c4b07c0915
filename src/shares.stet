// A share is one box a week. Farmers start and end them.
import calls
import server/backend { Staff, Tx }
import ./state { State }

export mutation set(_: Staff, edit db: State, edit tx: Tx, id: Text, has_share: Bool) {
  person = tx.members.get(id) else fail calls.not_found("That account no longer exists.")
  if not has_share { return end(edit db, id) }
  if person.disabled {
    fail calls.invalid("Enable their account before you give them a share.")
  }

  start(edit db, id, tx.now)
}

pub fn start(edit db: State, member: Str, now: Moment) {
  if not db.shares.has(member) { db.shares.insert(member, now) }
}

pub fn end(edit db: State, member: Str) { db.shares.remove(member) }
