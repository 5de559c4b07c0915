// What `State.rules` asks about a week that's being packed. None of it depends on the clock. Like
// week_rules.stet, these read the fields themselves.
import ./state { State }
import ./week { Week }

pub fn is_sealed(db: State, id: Str) -> Bool { db.weeks.read(id, week => week.is_sealed) == true }

// A week's row of shortfalls stays when the last of them is taken back.
pub fn has_tick_or_shortfall(db: State, id: Str) -> Bool {
  db.shortfalls.has(id) or db.packed.count_under(id) > 0
}

pub fn has_only_been_sealed(was: Week, after: Week?) -> Bool {
  after == Week { ..was, is_sealed: was.is_posted }
}

// Whether each week that has a tick is sealed.
pub spec fn are_ticked_weeks_sealed(db: State) -> Bool {
  every key: (Text, Text) {
    db.packed.row(key) is none or db.weeks.row(key.0)?.is_sealed == true
  }
}

// Whether each week that had a ticked box has the same terms, boxes and table as it had.
pub spec fn keeps_ticked_weeks(before: State, after: State) -> Bool {
  every key: (Text, Text) {
    before.packed.row(key) is none or identical(after.weeks.row(key.0), before.weeks.row(key.0))
  }
}
