// A member's swaps.
import calls
import server/backend { Tx, User }
import server/private_rows { Private }
import ../share/produce { Move, max_swaps }
import ../share/refusal { no_swaps_left, why_not, why_not_undo }
import ./access
import ./market { Market }
import ./state { State, Swap }
import ./week_rules { is_open }

// Returns the swap's id.
export mutation make(edit db: State, edit tx: Tx, week_id: Text, moves: List<Move>) -> Text {
  // Whatever the market allows is accepted until the cutoff or the member's limit, and is recorded
  // once, as it was asked for.
  spec made = (old db).swaps.count_under(((old tx).user_id, week_id))
  claim succeeds
    == (open_market(old db, week_id, tx.now) is some(market)
      and market.allows(tx.user_id, moves)
      and made < max_swaps)
  claim if succeeds { db.swaps.count_under((tx.user_id, week_id)) == made + 1 }
  claim if succeeds {
    db.swaps.row((tx.user_id, week_id, result))
      == Private(tx.user_id, Swap { moves, made_at: tx.now })
  }

  var week = access.week_to_swap_in(db, tx.user_id, week_id, tx.now)
  if not access.has_swaps_left(db, tx.user_id, week_id) {
    fail calls.invalid("Nothing was swapped. {no_swaps_left}")
  }

  week.market.swap(tx.user_id, moves) catch refusal {
    fail calls.invalid("Nothing was swapped. {why_not(refusal)}")
  }

  id = tx.new_id()
  db.weeks.put(week_id, week)
  db.swaps.insert((tx.user_id, week_id, id), Private(tx.user_id, Swap { moves, made_at: tx.now }))
  id
}

export mutation undo(user: User, edit db: State, edit tx: Tx, week_id: Text, id: Text) {
  // Until the cutoff, a standing swap is undone whenever the market allows that.
  spec stored = (old db).swaps.row(((old tx).user_id, week_id, id))
  claim succeeds
    == (open_market(old db, week_id, tx.now) is some(market)
      and stored is some(row)
      and access.own(user, row) is some(swap)
      and not swap.is_undone
      and market.allows_undo(tx.user_id, swap.moves))

  // The server always passes the same person as `user` and in `tx`, but a proof doesn't know that.
  claim if succeeds and user.id == tx.user_id {
    db.swaps.row((tx.user_id, week_id, id)) is some(row)
      and access.own(user, row)?.is_undone == true
  }

  var week = access.week_to_swap_in(db, tx.user_id, week_id, tx.now)
  key = (Text(tx.user_id), Text(week_id), id)
  var swap = access.own_swap(db, user, key)
  if swap.is_undone { fail calls.invalid("That swap has already been undone.") }
  week.market.undo(tx.user_id, swap.moves) catch refusal {
    fail calls.invalid("That swap can't be undone. {why_not_undo(refusal)}")
  }

  swap.is_undone = true
  db.weeks.put(week_id, week)
  db.swaps.put(key, Private(tx.user_id, swap))
}

pub spec fn open_market(db: State, week_id: Str, now: Moment) -> Market? {
  week = try db.weeks.row(week_id)
  if is_open(week, now) { week.market } else { none }
}
