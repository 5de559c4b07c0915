// What `State.rules` asks about swaps, and how a member's history is tied to their box. Like
// week_rules.stet, these read the fields themselves.
import ../share/produce { Move }
import ./market { Market }
import ./state { Swap }
import ./week { Week }

pub fn keeps_others_boxes(before: Week?, after: Week?, user_id: Str) -> Bool {
  keeps_others_swaps(before?.market else Market(), after?.market else Market(), user_id)
}

// Whether everyone but `user_id` has swapped just what they had.
pub fn keeps_others_swaps(was: Market, market: Market, user_id: Str) -> Bool {
  are_others_changes_in(was, market, user_id) and are_others_changes_in(market, was, user_id)
}

// Whether `other` has each change that `one` has for anyone but `user_id`.
fn are_others_changes_in(one: Market, other: Market, user_id: Str) -> Bool {
  every name, crop in one.crops {
    every member, change in crop.changes {
      member == user_id
        or (other.crops.get(name) is some(same) and same.changes.get(member) == change)
    }
  }
}

// Whether a swap has just been made, or has just been marked undone and is otherwise as it was.
pub fn is_made_or_undone(before: Swap?, after: Swap?, now: Moment) -> Bool {
  some(swap) = after else return false
  match before {
    none => not swap.is_undone and swap.made_at == now
    some(was) => swap.is_undone and swap.moves == was.moves and swap.made_at == was.made_at
  }
}

// Whether the member's box has changed by just this swap's moves, or their reverse if it's undone.
pub fn is_carried_out(before: Week?, after: Week?, member: Str, recorded: Swap?) -> Bool {
  (some(was), some(week), some(swap)) = (before, after, recorded) else return false
  has_moved(was.market, week.market, member, swap.moves, swap.is_undone)
}

pub fn has_moved(was: Market, market: Market, member: Str, moves: [Move], is_undone: Bool) -> Bool {
  are_made = moves.all(move => {
    was.crops.get(move.name) is some(earlier)
      and market.crops.get(move.name) is some(crop)
      and crop.offer.unit == move.unit
      and crop.offer.points == move.points
      and i128(crop.changes.get(member) else 0) - i128(earlier.changes.get(member) else 0)
        == if is_undone { -move.count } else { move.count }
  })

  are_made and names_each_once(moves) and every name, crop in market.crops {
    (crop.changes.get(member) else 0) == gained(was, member, name)
      or moves.any(move => move.name == name)
  }
}

fn names_each_once(moves: [Move]) -> Bool {
  every i, move in moves {
    every j in 0..i { moves[j].name != move.name }
  }
}

// Whether the member's box differs from the standard one just as it did.
pub fn keeps_own_box(before: Week?, after: Week?, member: Str) -> Bool {
  are_own_changes_in(before, after, member) and are_own_changes_in(after, before, member)
}

// Whether `other` has each change that `one` has for this member.
fn are_own_changes_in(one: Week?, other: Week?, member: Str) -> Bool {
  some(week) = one else return true
  every name, crop in week.market.crops {
    not crop.changes.has(member)
      or (other is some(same_week)
        and same_week.market.crops.get(name) is some(same)
        and same.changes.get(member) == crop.changes.get(member))
  }
}

fn gained(market: Market, member: Str, name: Str) -> Int {
  crop = market.crops.get(name) else return 0
  crop.changes.get(member) else 0
}
