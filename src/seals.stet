// A week's first tick or shortfall seals it, so that setting the clock back can't reopen it.
import server/rules
import ./state { database, State }
import ./week { Week }

pub fn seal(edit db: State, id: Str) {
  claim is_after_sealing(db, old db, id)

  if db.weeks.read(id, week => week.is_posted and not week.is_sealed) == true {
    _ = db.weeks.update(id, week => week.is_sealed = true)
  }
}

// Whether this week is sealed, if it's a posted one, and every week is otherwise as it was.
pub spec fn is_after_sealing(db: State, before: State, id: Str) -> Bool {
  db.weeks.differs_only_at(before.weeks, id) and match before.weeks.row(id) {
    some(was) => identical(db.weeks.row(id), some(Week { ..was, is_sealed: was.is_posted }))
    none => db.weeks.row(id) is none
  }
}

// Earlier releases saved ticks and shortfalls without seals, so this runs before anyone is served.
// Years of weeks could be too much for one change.
pub fn add_to_old_data() {
  for id in database.state().weeks.all().keys() {
    database.change(rules.no_caller(), (db, _) => seal_if_begun(edit db, id))
  }
}

fn seal_if_begun(edit db: State, id: Str) {
  spec has_tick = any member: Text { (old db).packed.row((id, member)) is not none }
  claim if has_tick or (old db).shortfalls.row(id) is not none { is_after_sealing(db, old db, id) }

  if db.shortfalls.has(id) or db.packed.count_under(id) > 0 { seal(edit db, id) }
}
