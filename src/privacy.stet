// Proves that what someone is told about a week doesn't depend on what they may not see. Nothing
// calls this code. access.tests covers the other routes, by comparing what the whole server sends.
import server/backend { Now, User }
import ../share/produce { Move }
import ./boxes
import ./market { Market }
import ./packing
import ./state { State }

// A refusal can give a secret away too, so those are compared as well.
type Outcome<T, E> = replied(T) | refused(E)

fn outcome<T, E>(call: fn() -> T fails E) -> Outcome<T, E> {
  :replied(call() catch failure { return :refused(failure) })
}

// Asking for a draft's box or packing list is just like asking for a week that doesn't exist.
pub fn draft_is_hidden(
  user: User,
  edit db: State,
  now: Now,
  asked: Text,
  id: Text,
) -> ProofOnly<Bool> fails nothing {
  claim result

  if db.weeks.get(id)?.is_posted != false { return proof_only(true) }
  box = outcome(() => boxes.mine(user, db, now, asked))
  list = outcome(() => packing.list(user, db, now, asked))
  db.weeks.remove(id)
  other_box = outcome(() => boxes.mine(user, db, now, asked))
  other_list = outcome(() => packing.list(user, db, now, asked))
  proof_only(identical(box, other_box) and identical(list, other_list))
}

// Whether two markets have the same vegetables, table and box for this member, whoever else
// swapped.
spec fn look_alike(one: Market, other: Market, member: Str) -> Bool {
  one.members.has(member) == other.members.has(member)
    and one.crops.keys() == other.crops.keys()
    and every name, crop in one.crops {
      other.crops.get(name) is some(same)
        and same.offer == crop.offer
        and same.on_table == crop.on_table
        and same.changes.get(member) == crop.changes.get(member)
    }
}

// Why a swap or an undo is refused doesn't depend on who gave, took or undid anything.
pub proof fn refusal_hides_others(one: Market, other: Market, member: Str, moves: [Move]) {
  require look_alike(one, other, member)
  claim one.refusal(member, moves) == other.refusal(member, moves)

  have_same_points(one, other, member)
  prove every i in 0..moves.size {
    one.refusal_at(member, moves, i) == other.refusal_at(member, moves, i)
  }

  prove one.first_refusal(member, moves) == other.first_refusal(member, moves)
}

proof fn have_same_points(one: Market, other: Market, member: Str) {
  require look_alike(one, other, member)
  claim one.spare_points(member) == other.spare_points(member)

  prove one.crops.values().map(crop => crop.points_gained(member))
    == other.crops.values().map(crop => crop.points_gained(member))
  prove one.crops.values().map(crop => crop.points_gained(member)).sum()
    == one.crops.values().sum(crop => crop.points_gained(member))
  prove other.crops.values().map(crop => crop.points_gained(member)).sum()
    == other.crops.values().sum(crop => crop.points_gained(member))
}
