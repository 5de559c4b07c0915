// What `State.rules` asks about shares, and the boxes and numbers that go with them. Like
// week_rules.stet, these read the fields themselves.
import ./state { State }
import ./week_rules { is_open }

// Whether everyone who has a share has a box in every open week that they haven't skipped.
pub spec fn has_box_for_each_share(db: State, now: Moment) -> Bool {
  every id: Text {
    if db.weeks.row(id) is some(week) and is_open(week, now) {
      every who: Text {
        db.shares.row(who) is none or week.market.members.has(who) or week.market.skipped.has(who)
      }
    }
  }
}

// Whether nobody whose share has just ended is left with a standard box in an open week.
pub spec fn ends_standard_boxes(before: State, after: State, now: Moment) -> Bool {
  every id: Text {
    if after.weeks.row(id) is some(week) and is_open(week, now) {
      every who in week.market.members {
        if before.shares.row(who) is not none and after.shares.row(who) is none {
          any _, crop in week.market.crops { (crop.changes.get(who) else 0) != 0 }
        }
      }
    }
  }
}

// Whether everyone who has skipped an open week has a share.
pub spec fn has_share_for_each_skip(db: State, now: Moment) -> Bool {
  every id: Text {
    if db.weeks.row(id) is some(week) and is_open(week, now) {
      every who in week.market.skipped { db.shares.row(who) is not none }
    }
  }
}

// Whether everyone who has a share, or a box in any week, has a member number.
pub spec fn is_everyone_numbered(db: State) -> Bool {
  are_shares_numbered = every who: Text {
    db.shares.row(who) is none or db.numbers.row(who) is not none
  }

  are_shares_numbered and every id: Text {
    if db.weeks.row(id) is some(week) {
      every who in week.market.members { db.numbers.row(who) is not none }
    }
  }
}

// Whether the numbers count from 1 with no gaps, and no two people have the same one.
pub spec fn are_numbers_distinct(db: State) -> Bool {
  every who: Text {
    if db.numbers.row(who) is some(number) {
      1 <= number <= db.numbers.size()
        and every other: Text { other == who or db.numbers.row(other) != number }
    }
  }
}
