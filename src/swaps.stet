// A member's swaps.
import calls
import server/backend { Tx, User }
import server/private_rows { Private }
import ../share/produce { Move }
import ../share/refusal { why_not, why_not_undo }
import ./access
import ./state { State, Swap }

// Returns the swap's id.
export mutation make(edit db: State, edit tx: Tx, week_id: Text, moves: List<Move>) -> Text {
  var week = access.week_to_swap_in(db, tx.user_id, week_id, tx.now)
  week.market.swap(tx.user_id, moves) catch refusal {
    fail calls.invalid("Nothing was swapped. {why_not(refusal)}")
  }

  id = tx.new_id()
  db.weeks.put(week_id, week)
  db.swaps.insert((tx.user_id, week_id, id), Private(tx.user_id, Swap { moves, made_at: tx.now }))
  id
}

export mutation undo(user: User, edit db: State, edit tx: Tx, week_id: Text, id: Text) {
  var week = access.week_to_swap_in(db, tx.user_id, week_id, tx.now)
  key = (Text(tx.user_id), Text(week_id), id)
  var swap = access.own_swap(db, user, key)
  if swap.is_undone { fail calls.invalid("That swap has already been undone.") }
  week.market.undo(tx.user_id, swap.moves) catch refusal {
    fail calls.invalid("That swap can't be undone. {why_not_undo(refusal)}")
  }

  swap.is_undone = true
  db.weeks.put(week_id, week)
  db.swaps.put(key, Private(tx.user_id, swap))
}
