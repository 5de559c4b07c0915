// The rules about swaps, and how a member's history is tied to their box.
import server/private_rows { Reader }
import server/saved_state { Tx }
import ../share/produce { Move, max_swaps }
import ./market { Market }
import ./skip_rules { has_just_skipped, is_skipped }
import ./state { State, Swap }
import ./week { Week }

// `reader` can read the caller's own swaps.
pub fn enforce(before: State, after: State, edit tx: Tx, reader: Reader) {
  only_own_box = after.weeks.all_changes(
    before.weeks,
    (_, was, week) => keeps_others_boxes(was, week, tx.user_id),
  )
  kept_boxes = tx.keeps_rule("nobody makes or undoes someone else's swaps", only_own_box)
  proved require kept_boxes

  has_room = after.swaps.all_changes(before.swaps, (key, was, _) => {
    was is not none or after.swaps.count_under((key.0, key.1)) <= max_swaps
  })

  kept_limit = tx.keeps_rule("a member makes only so many swaps in a week", has_room)
  proved require kept_limit

  enforce_true_histories(before, after, edit tx, reader)
  enforce_boxes_match_histories(before, after, edit tx, reader)
}

fn enforce_true_histories(before: State, after: State, edit tx: Tx, reader: Reader) {
  only_own_history = after.swaps.all_changes(
    before.swaps,
    (key, _, swap) => key.0 == tx.user_id and swap?.owner == tx.user_id,
  )
  kept_history = tx.keeps_rule("a swap stays in its own member's history", only_own_history)
  proved require kept_history

  undone_once = after.swaps.all_old_rows(before.swaps, was => was.read(reader)?.is_undone == false)
  kept_undone = tx.keeps_rule("a swap that has been undone stays undone", undone_once)
  proved require kept_undone

  as_made = after.swaps.all_changes(before.swaps, (_, was, swap) => {
    is_made_or_undone(was?.read(reader), swap?.read(reader), tx.now)
  })

  kept_as_made = tx.keeps_rule("a swap is recorded as it's made, and can only be undone", as_made)
  proved require kept_as_made
}

// These keep each box equal to the standard one plus its member's standing swaps. A skip leaves no
// box and no standing swap, as skip_rules.stet checks, so it needn't be matched move by move.
fn enforce_boxes_match_histories(before: State, after: State, edit tx: Tx, reader: Reader) {
  is_skip = after.swaps.all_changes(before.swaps, (key, _, _) => {
    not is_skipped(before, key.1, tx.user_id) and is_skipped(after, key.1, tx.user_id)
  })

  carried_out = is_skip or after.swaps.all_changes(before.swaps, (key, _, swap) => {
    (was, week) = (before.weeks.get(key.1), after.weeks.get(key.1))
    is_carried_out(was, week, tx.user_id, swap?.read(reader))
  })

  kept_moves = tx.keeps_rule("a swap or an undo moves just what the history says", carried_out)
  proved require kept_moves

  recorded = after.weeks.all_changes(before.weeks, (id, was, week) => {
    has_same_history = after.swaps.all_changes(before.swaps, (key, _, _) => key.1 != id)
    not has_same_history
      or keeps_own_box(was, week, tx.user_id)
      or has_just_skipped(was, week, tx.user_id)
  })

  kept_record = tx.keeps_rule("a box only changes along with its member's history", recorded)
  proved require kept_record

  // Otherwise two equal swaps could be marked undone, with only one of them reversed.
  one_at_a_time = is_skip or after.swaps.all_changes(before.swaps, (key, _, _) => {
    after.swaps.all_changes(before.swaps, (other, _, _) => other == key)
  })

  kept_single = tx.keeps_rule("swaps are made and undone one at a time", one_at_a_time)
  proved require kept_single
}

fn keeps_others_boxes(before: Week?, after: Week?, user_id: Str) -> Bool {
  keeps_others_swaps(before?.market else Market(), after?.market else Market(), user_id)
}

// Whether everyone but `user_id` has swapped just what they had.
pub fn keeps_others_swaps(was: Market, market: Market, user_id: Str) -> Bool {
  are_others_changes_in(was, market, user_id) and are_others_changes_in(market, was, user_id)
}

// Whether `other` has each change that `one` has for anyone but `user_id`.
fn are_others_changes_in(one: Market, other: Market, user_id: Str) -> Bool {
  every name, crop in one.crops {
    every member, change in crop.changes {
      member == user_id
        or (other.crops.get(name) is some(same) and same.changes.get(member) == change)
    }
  }
}

// Whether a swap has just been made, or has just been marked undone and is otherwise as it was.
fn is_made_or_undone(before: Swap?, after: Swap?, now: Moment) -> Bool {
  some(swap) = after else return false
  match before {
    none => not swap.is_undone and swap.made_at == now
    some(was) => swap.is_undone and swap.moves == was.moves and swap.made_at == was.made_at
  }
}

// Whether the member's box has changed by just this swap's moves, or their reverse if it's undone.
fn is_carried_out(before: Week?, after: Week?, member: Str, recorded: Swap?) -> Bool {
  (some(was), some(week), some(swap)) = (before, after, recorded) else return false
  has_moved(was.market, week.market, member, swap.moves, swap.is_undone)
}

pub fn has_moved(was: Market, market: Market, member: Str, moves: [Move], is_undone: Bool) -> Bool {
  are_made = moves.all(move => {
    was.crops.get(move.name) is some(earlier)
      and market.crops.get(move.name) is some(crop)
      and crop.offer.unit == move.unit
      and crop.offer.points == move.points
      and i128(crop.changes.get(member) else 0) - i128(earlier.changes.get(member) else 0)
        == if is_undone { -move.count } else { move.count }
  })

  are_made and names_each_once(moves) and every name, crop in market.crops {
    (crop.changes.get(member) else 0) == gained(was, member, name)
      or moves.any(move => move.name == name)
  }
}

fn names_each_once(moves: [Move]) -> Bool {
  every i, move in moves {
    every j in 0..i { moves[j].name != move.name }
  }
}

// Whether the member's box differs from the standard one just as it did.
fn keeps_own_box(before: Week?, after: Week?, member: Str) -> Bool {
  are_own_changes_in(before, after, member) and are_own_changes_in(after, before, member)
}

// Whether `other` has each change that `one` has for this member.
fn are_own_changes_in(one: Week?, other: Week?, member: Str) -> Bool {
  some(week) = one else return true
  every name, crop in week.market.crops {
    not crop.changes.has(member)
      or (other is some(same_week)
        and same_week.market.crops.get(name) is some(same)
        and same.changes.get(member) == crop.changes.get(member))
  }
}

fn gained(market: Market, member: Str, name: Str) -> Int {
  crop = market.crops.get(name) else return 0
  crop.changes.get(member) else 0
}
