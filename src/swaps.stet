// A member's swaps.
import calls
import server/backend { Tx }
import server/private_rows { Private }
import ../share/produce { Move }
import ./access
import ./market { Refusal }
import ./state { State, Swap }

// Returns the swap's id.
export mutation make(edit db: State, edit tx: Tx, week_id: Text, moves: List<Move>) -> Text {
  var week = access.week_to_swap_in(db, tx.user_id, week_id, tx.now)
  week.market.swap(tx.user_id, moves) catch refusal {
    fail calls.invalid("Nothing was swapped. {why_not(refusal)}")
  }

  id = tx.new_id()
  db.weeks.put(week_id, week)
  db.swaps.insert((tx.user_id, week_id, id), Private(tx.user_id, Swap { moves, made_at: tx.now }))
  id
}

fn why_not(refusal: Refusal) -> Text {
  match refusal {
    :no_box => "You don't have a box that week."
    :nothing_to_swap => "Choose something to give or take."
    :listed_twice => "A swap can only list each vegetable once."
    :terms_changed(name) => "The farm has just changed {name}, so please take another look."
    :not_on_table(name, 0) => "The table has run out of {name}."
    :not_on_table(name, left) => "The table has only {left} × {name} left."
    :not_in_box(name, 0) => "Your box has no {name}."
    :not_in_box(name, left) => "Your box has only {left} × {name}."
    :too_few_points(short) => "You need to give up {short.with_noun("more point", "more points")}."
  }
}
