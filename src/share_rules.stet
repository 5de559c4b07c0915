// The rules about shares, and the boxes and numbers that go with them.
import server/saved_state { Tx }
import ./roles { Role }
import ./state { State }
import ./week_rules { is_open }

pub fn enforce(before: State, after: State, edit tx: Tx) {
  by_farmer = after.shares.all_changes(before.shares, (_, _, _) => tx.role >= Role.farmer.rank())
  kept_shares = tx.keeps_rule("only a farmer starts or ends a share", by_farmer)
  proved require kept_shares

  only_added = after.numbers.all_old_rows(before.numbers, _ => false)
  kept_numbers = tx.keeps_rule("a member number is never changed or removed", only_added)
  proved require kept_numbers

  // These would have to read every row, so they're proved and never run.
  if not tx.skips_proof {
    proved require if has_box_for_each_share(before, tx.now) {
      has_box_for_each_share(after, tx.now)
    }

    proved require if has_share_for_each_skip(before, tx.now) {
      has_share_for_each_skip(after, tx.now)
    }

    proved require ends_standard_boxes(before, after, tx.now)
    proved require if is_everyone_numbered(before) { is_everyone_numbered(after) }
    proved require if are_numbers_distinct(before) { are_numbers_distinct(after) }
  }
}

// Whether everyone who has a share has a box in every open week that they haven't skipped.
spec fn has_box_for_each_share(db: State, now: Moment) -> Bool {
  every id: Text {
    if db.weeks.row(id) is some(week) and is_open(week, now) {
      every who: Text {
        db.shares.row(who) is none or week.market.members.has(who) or week.market.skipped.has(who)
      }
    }
  }
}

// Whether nobody whose share has just ended is left with a standard box in an open week.
spec fn ends_standard_boxes(before: State, after: State, now: Moment) -> Bool {
  every id: Text {
    if after.weeks.row(id) is some(week) and is_open(week, now) {
      every who in week.market.members {
        if before.shares.row(who) is not none and after.shares.row(who) is none {
          any _, crop in week.market.crops { (crop.changes.get(who) else 0) != 0 }
        }
      }
    }
  }
}

// Whether everyone who has skipped an open week has a share.
spec fn has_share_for_each_skip(db: State, now: Moment) -> Bool {
  every id: Text {
    if db.weeks.row(id) is some(week) and is_open(week, now) {
      every who in week.market.skipped { db.shares.row(who) is not none }
    }
  }
}

// Whether everyone who has a share, or a box in any week, has a member number.
pub spec fn is_everyone_numbered(db: State) -> Bool {
  are_shares_numbered = every who: Text {
    db.shares.row(who) is none or db.numbers.row(who) is not none
  }

  are_shares_numbered and every id: Text {
    if db.weeks.row(id) is some(week) {
      every who in week.market.members { db.numbers.row(who) is not none }
    }
  }
}

// Whether the numbers count from 1 with no gaps, and no two people have the same one.
spec fn are_numbers_distinct(db: State) -> Bool {
  every who: Text {
    if db.numbers.row(who) is some(number) {
      1 <= number <= db.numbers.size()
        and every other: Text { other == who or db.numbers.row(other) != number }
    }
  }
}
