// Proves that every swap that's shown as affordable would be accepted. Nothing calls this code.
import server/backend { Now, Tx, User }
import ../share/ideas { Idea, affordable }
import ../share/produce { Move }
import ../share/shelves { Shelf }
import ./boxes
import ./market { Market }
import ./state { State }
import ./swaps

// Does what the page does: fetches an open box, lists its ideas, and sends any one of them.
pub fn idea_is_accepted(
  user: User,
  edit db: State,
  edit tx: Tx,
  now: Now,
  week_id: Text?,
  choice: Size,
) -> Bool fails nothing {
  claim result

  if tx.user_id != user.id or tx.now != now { return true }
  box = (boxes.mine(user, db, now, week_id) catch _ { return true }) else return true
  if box.week.stage is not :open or not box.has_swaps_left { return true }
  ideas = affordable(box.shelves, box.spare_points)
  idea = ideas.get(choice) else return true
  moves = idea.moves()
  proof if db.weeks.row(box.week.id) is some(week) {
    idea_is_allowed(week.market, user.id, box.shelves, box.spare_points, idea, moves)
  }

  _ = swaps.make(edit db, edit tx, box.week.id, moves) catch _ { return false }
  true
}

proof fn idea_is_allowed(
  market: Market,
  member: Str,
  shelves: [Shelf],
  spare_points: Int,
  idea: Idea,
  moves: [Move],
) {
  require market.members.has(member) and boxes.are_shelves_of(shelves, market, member)
  require spare_points == market.spare_points(member)
  require idea.is_possible(shelves, spare_points) and moves == idea.given + [idea.taken]
  claim market.allows(member, moves)
}
