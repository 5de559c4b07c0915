// What `State.rules` asks about a week that's being packed. None of it depends on the clock. Like
// week_rules.stet, these read the fields themselves.
import ./state { State }

// Whether each week that had a ticked box has the same terms, boxes and table as it had.
pub spec fn keeps_ticked_weeks(before: State, after: State) -> Bool {
  every key: (Text, Text) {
    before.packed.row(key) is none or identical(after.weeks.row(key.0), before.weeks.row(key.0))
  }
}
