// A member skips a week, or gets their box after all.
import calls
import server/backend { Tx, User }
import server/private_rows { Private }
import ../share/refusal { why_not_undo }
import ./access
import ./market { Market }
import ./state { State, Swap }
import ./swaps { open_market }

export mutation skip_week(user: User, edit db: State, edit tx: Tx, week_id: Text) {
  spec market = open_market(old db, week_id, (old tx).now)
  claim succeeds
    == (market is some(was)
      and db.shares.row(tx.user_id) is not none
      and (was.skipped.has(tx.user_id)
        or (was.members.has(tx.user_id) and was.has_gifts_of(tx.user_id))))

  // A second press does nothing.
  claim if succeeds and market is some(was) {
    if was.skipped.has(tx.user_id) {
      identical(db, old db)
    } else {
      db.weeks.row(week_id) is some(saved) and saved.market.is_after_skip(was, tx.user_id)
    }
  }

  // No share or number changes, and nor does any other week or its history.
  claim identical(db, State { ..old db, weeks: db.weeks, swaps: db.swaps })
  claim db.weeks.differs_only_at((old db).weeks, week_id)
  claim every key: (Text, Text, Text) {
    key.1 == week_id or identical(db.swaps.row(key), (old db).swaps.row(key))
  }

  var week = access.week_to_skip(db, tx.user_id, week_id, tx.now)
  if week.market.skipped.has(tx.user_id) { return }
  week.market.skip(tx.user_id) catch refusal {
    fail calls.invalid(
      "You can't skip this week, since your swaps can't be called off. {why_not_undo(refusal)}"
    )
  }

  db.weeks.put(week_id, week)
  mark_undone(edit db, user, week_id)
}

// Marks each of the user's standing swaps in one week as undone.
fn mark_undone(edit db: State, user: User, week_id: Str) {
  claim identical(db, State { ..old db, swaps: db.swaps })
  claim every key: (Text, Text, Text) {
    (was, row) = ((old db).swaps.row(key), db.swaps.row(key))
    if key.0 == user.id and key.1 == week_id {
      is_marked(user, was, row)
    } else {
      identical(row, was)
    }
  }

  keys = db.swaps.all().under((user.id, week_id)).keys()
  for done, key in keys {
    invariant every other: (Text, Text, Text) {
      (was, row) = ((old db).swaps.row(other), db.swaps.row(other))
      if keys[..done].has(other) { is_marked(user, was, row) } else { identical(row, was) }
    }

    stored = db.swaps.get(key) else panic("its key has just been listed")
    if access.own(user, stored) is some(swap) and not swap.is_undone {
      db.swaps.put(key, Private(user.id, Swap { ..swap, is_undone: true }))
    }
  }
}

spec fn is_marked(user: User, before: Private<Swap>?, after: Private<Swap>?) -> Bool {
  if before is some(stored) and access.own(user, stored) is some(swap) and not swap.is_undone {
    identical(after, some(Private(user.id, Swap { ..swap, is_undone: true })))
  } else {
    identical(after, before)
  }
}

export mutation get_box(edit db: State, edit tx: Tx, week_id: Text) {
  spec market = open_market(old db, week_id, (old tx).now)
  claim succeeds
    == (market is some(was)
      and db.shares.row(tx.user_id) is not none
      and (was.skipped.has(tx.user_id) or was.members.has(tx.user_id)))

  claim if succeeds and market is some(was) {
    if was.members.has(tx.user_id) {
      identical(db, old db)
    } else {
      db.weeks.row(week_id) is some(saved) and has_box_again(was, saved.market, tx.user_id)
    }
  }

  claim identical(db, State { ..old db, weeks: db.weeks })
  claim db.weeks.differs_only_at((old db).weeks, week_id)

  var week = access.week_to_skip(db, tx.user_id, week_id, tx.now)
  if not week.market.skipped.has(tx.user_id) { return }
  week.market.forget_skip(tx.user_id)
  week.market.add_box(tx.user_id)
  db.weeks.put(week_id, week)
}

// Whether the member has a standard box in place of their skip, and nothing else has happened.
spec fn has_box_again(was: Market, market: Market, member: Str) -> Bool {
  is_standard = every _, crop in market.crops { (crop.changes.get(member) else 0) == 0 }
  is_standard and identical(market.crops, was.crops) and every who: Text {
    market.members.has(who) == (who == member or was.members.has(who))
      and market.skipped.has(who) == (who != member and was.skipped.has(who))
  }
}
