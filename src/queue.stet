// The order in which boxes go short, among those that have lost equally few points this week.
import time
import ./harvest { Harvest }
import ./numbers { number_of }
import ./state { State }

// Returns the members whose boxes aren't ticked.
pub fn queue_for(
  db: State,
  week_id: Str,
  pickup: time.Date,
  harvest: Harvest,
  vegetable: Str,
) -> List<Text> {
  last_losses = last_losses_before(db, pickup)
  unticked = harvest.market.members.keys().filter(member => not db.packed.has((week_id, member)))
  unticked.sorted_by(member => {
    had_more = (harvest.market.crops.get(vegetable)?.change_for(member) else 0) > 0
    (had_more, last_losses.get(member) else never_lost, number_of(db, member))
  })
}

const never_lost = -1

// For each member who has lost anything in an earlier week, this has the latest such week's
// position, in order of pickup.
fn last_losses_before(db: State, pickup: time.Date) -> Map<Text, Int> {
  var last_losses = Map<Text, Int>()
  for position, id in db.weeks.all_by(it => it.pickup).before(pickup).keys() {
    shortfalls = db.shortfalls.get(id) else continue
    for shortfall in shortfalls {
      for member, _ in shortfall.losses { last_losses[member] = position }
    }
  }

  last_losses
}
