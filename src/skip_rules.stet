// What `State.rules` asks about who has skipped a week. Like week_rules.stet, these read the fields
// themselves.
import server/private_rows { Reader }
import ./state { State }
import ./week { Week }

pub fn is_skipped(db: State, week_id: Str, member: Str) -> Bool {
  db.weeks.read(week_id, week => week.market.skipped.has(member)) == true
}

pub fn has_just_skipped(before: Week?, after: Week?, member: Str) -> Bool {
  (some(was), some(week)) = (before, after) else return false
  not was.market.skipped.has(member) and week.market.skipped.has(member)
}

// Whether any new skip is the user's own, and takes the place of a box that their share brings.
pub fn adds_only_own_skip(before: Week?, after: Week?, user_id: Str, db: State) -> Bool {
  some(week) = after else return true
  week.market.skipped.all(who => {
    before is some(was)
      and (was.market.skipped.has(who)
        or (who == user_id
          and db.shares.has(who)
          and was.is_posted
          and was.market.members.has(who)))
  })
}

// Whether a skip only goes when its own member gets their box back, or along with their share or
// the whole week.
pub fn ends_only_own_skip(before: Week?, after: Week?, user_id: Str, db: State) -> Bool {
  (some(was), some(week)) = (before, after) else return true
  was.market.skipped.all(who => {
    week.market.skipped.has(who)
      or if week.market.members.has(who) {
        who == user_id and db.shares.has(who)
      } else {
        not db.shares.has(who)
      }
  })
}

// Whether none of the member's swaps in this week still stands.
pub fn are_all_undone(db: State, member: Str, week_id: Str, reader: Reader) -> Bool {
  claim result == every key: (Text, Text, Text) {
    key.0 != member or key.1 != week_id or db.swaps.row(key)?.read(reader)?.is_undone != false
  }

  keys = db.swaps.all().under((member, week_id)).keys()
  keys.all(key => db.swaps.get(key)?.read(reader)?.is_undone != false)
}
