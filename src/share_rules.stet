// What `State.rules` asks about shares, and the boxes that go with them. Like week_rules.stet,
// these read the fields themselves.
import ./state { State }

// Whether everyone who has a share has a box in every open week.
pub spec fn has_box_for_each_share(db: State, now: Moment) -> Bool {
  every id: Text {
    if db.weeks.row(id) is some(week) and week.is_posted and now < week.cutoff {
      every who: Text { db.shares.row(who) is none or week.market.members.has(who) }
    }
  }
}
