// Who may see and do what. Queries and mutations get their rows from these functions, and don't
// test the user themselves.
import calls
import server/backend { Staff, User }
import ./roles { Role }
import ./state { State }
import ./week { Week }

pub fn may_pack(user: User) -> Bool { user.role >= Role.packer.rank() }
pub fn may_farm(user: User) -> Bool { user.role >= Role.farmer.rank() }

// ## Farmers

pub fn all_weeks(db: State, _farmer: Staff) -> List<(Text, Week)> { db.weeks.all().to_list() }

pub fn latest_week(db: State, _farmer: Staff) -> Week? {
  db.weeks.all_by(it => it.pickup).reversed().limit(1).values().first()
}

pub fn any_week(db: State, _farmer: Staff, id: Str) -> Week {
  db.weeks.get(id) else fail calls.not_found("That week has been deleted.")
}

pub fn week_to_change(db: State, farmer: Staff, id: Str, now: Moment) -> Week {
  week = any_week(db, farmer, id)
  if week.stage(now) is :closed {
    fail calls.invalid("Swaps have closed, so this week can't be changed.")
  }

  week
}
