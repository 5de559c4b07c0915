// The rules about who has skipped a week.
import server/private_rows { Reader }
import server/saved_state { Tx }
import ./state { State }
import ./week { Week }

// `reader` can read the caller's own swaps.
pub fn enforce(before: State, after: State, edit tx: Tx, reader: Reader) {
  only_own_skip = after.weeks.all_changes(before.weeks, (_, was, week) => {
    adds_only_own_skip(was, week, tx.user_id, after)
      and ends_only_own_skip(was, week, tx.user_id, after)
  })

  kept_skips = tx.keeps_rule("only its member skips a box or gets it after all", only_own_skip)
  proved require kept_skips

  called_off = after.weeks.all_changes(before.weeks, (id, was, week) => {
    not has_just_skipped(was, week, tx.user_id) or are_all_undone(after, tx.user_id, id, reader)
  })

  kept_called_off = tx.keeps_rule("a skip calls off all of its member's swaps", called_off)
  proved require kept_called_off
}

pub fn is_skipped(db: State, week_id: Str, member: Str) -> Bool {
  db.weeks.read(week_id, week => week.market.skipped.has(member)) == true
}

pub fn has_just_skipped(before: Week?, after: Week?, member: Str) -> Bool {
  (some(was), some(week)) = (before, after) else return false
  not was.market.skipped.has(member) and week.market.skipped.has(member)
}

// Whether any new skip is the user's own, and takes the place of a box that their share brings.
fn adds_only_own_skip(before: Week?, after: Week?, user_id: Str, db: State) -> Bool {
  some(week) = after else return true
  week.market.skipped.all(who => {
    before is some(was)
      and (was.market.skipped.has(who)
        or (who == user_id
          and db.shares.has(who)
          and was.is_posted
          and was.market.members.has(who)))
  })
}

// Whether a skip only goes when its own member gets their box back, or along with their share or
// the whole week.
fn ends_only_own_skip(before: Week?, after: Week?, user_id: Str, db: State) -> Bool {
  (some(was), some(week)) = (before, after) else return true
  was.market.skipped.all(who => {
    week.market.skipped.has(who)
      or if week.market.members.has(who) {
        who == user_id and db.shares.has(who)
      } else {
        not db.shares.has(who)
      }
  })
}

// Whether none of the member's swaps in this week still stands.
fn are_all_undone(db: State, member: Str, week_id: Str, reader: Reader) -> Bool {
  claim result == every key: (Text, Text, Text) {
    key.0 != member or key.1 != week_id or db.swaps.row(key)?.read(reader)?.is_undone != false
  }

  keys = db.swaps.all().under((member, week_id)).keys()
  keys.all(key => db.swaps.get(key)?.read(reader)?.is_undone != false)
}
