// A member skips a week, or gets their box after all.
import calls
import server/backend { Tx, User }
import server/private_rows { Private }
import ../share/refusal { why_not_undo }
import ./access
import ./state { State, Swap }

export mutation skip_week(user: User, edit db: State, edit tx: Tx, week_id: Text) {
  var week = access.week_to_skip(db, tx.user_id, week_id, tx.now)
  if week.market.skipped.has(tx.user_id) { return }
  week.market.skip(tx.user_id) catch refusal {
    fail calls.invalid(
      "You can't skip this week, since your swaps can't be called off. {why_not_undo(refusal)}"
    )
  }

  db.weeks.put(week_id, week)
  for id, swap in access.own_swaps(db, user, week_id) {
    if swap.is_undone { continue }
    db.swaps.put((tx.user_id, week_id, id), Private(tx.user_id, Swap { ..swap, is_undone: true }))
  }
}

export mutation get_box(edit db: State, edit tx: Tx, week_id: Text) {
  var week = access.week_to_skip(db, tx.user_id, week_id, tx.now)
  if not week.market.skipped.has(tx.user_id) { return }
  week.market.forget_skip(tx.user_id)
  week.market.add_box(tx.user_id)
  db.weeks.put(week_id, week)
}
