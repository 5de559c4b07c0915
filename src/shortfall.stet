// One vegetable that came up short after the cutoff, and how that was shared out.
import server/store
import ../share/produce { Item, Missing }
import ./amounts { box_gain, boxes_gain, table_gain, total_lost, total_received }

// How many of the vegetable one box lost, and how many of the substitute it received.
pub data Loss { lost: Int, received: Int }

pub type Shortfall {
  pub readonly id: Text,
  pub readonly vegetable: Item,
  pub readonly missing: Missing,
  pub readonly substitute: Item?,
  pub readonly losses: Map<Text, Loss>,  // by member, for just the boxes that it changed
  pub readonly picked: Int,              // how many more of the substitute the farm has to pick
}
  claim @substitute?.name != @vegetable.name and @picked >= 0
  claim every _, loss in @losses { loss.lost > 0 and loss.received >= 0 }
  // A substitute never leaves a box worth less than it was, and one fewer would.
  claim every _, loss in @losses { is_made_up(loss, @vegetable, @substitute) }

pub Shortfall is store.Row

spec fn is_made_up(loss: Loss, vegetable: Item, substitute: Item?) -> Bool {
  given = substitute else return loss.received == 0
  (loss.received - 1) * given.points < loss.lost * vegetable.points <= loss.received * given.points
}

// Each member loses the count in the same position. `spare` is how many of the substitute are left
// over.
pub fn Shortfall.new(
  id: Str,
  vegetable: Item,
  missing: Missing,
  substitute: Item?,
  members: [Text],
  counts: [Int],
  spare: Int,
) -> Shortfall {
  proved require substitute?.name != vegetable.name and members.size == counts.size
  proved require every i, member in members {
    counts[i] >= 0 and every j in 0..i { members[j] != member }
  }

  claim result.id == id and result.missing == missing
  claim result.vegetable == vegetable and result.substitute == substitute
  claim every i, member in members { result.lost_by(member) == counts[i] }
  claim every member, _ in result.losses { members.has(member) }
  claim total_lost(result) == counts.sum()
  claim result.picked == max(0, total_received(result) - spare)

  var losses = Map<Text, Loss>()
  for at, member in members {
    invariant every _, loss in losses {
      loss.lost > 0 and loss.received >= 0 and is_made_up(loss, vegetable, substitute)
    }

    invariant every i in 0..at { (losses.get(members[i])?.lost else 0) == counts[i] }
    invariant every who, _ in losses { members[..at].has(who) }
    invariant losses.values().sum(loss => loss.lost) == counts[..at].sum()

    if counts[at] > 0 { losses[member] = loss_of(counts[at], vegetable, substitute) }
  }

  picked = max(0, losses.values().sum(loss => loss.received) - spare)
  Shortfall { id, vegetable, missing, substitute, losses, picked }
}

fn loss_of(lost: Int, vegetable: Item, substitute: Item?) -> Loss {
  require lost > 0
  claim result.lost == lost and result.received >= 0 and is_made_up(result, vegetable, substitute)

  given = substitute else return Loss { lost, received: 0 }
  Loss { lost, received: (lost * vegetable.points).ceil_div(given.points) }
}

// These add up what all the boxes lost, and what they received.
pub fn Shortfall.lost(self) -> Int { @losses.values().sum(loss => loss.lost) }
pub fn Shortfall.received(self) -> Int { @losses.values().sum(loss => loss.received) }

pub fn Shortfall.lost_by(self, member: Str) -> Int { @losses.get(member)?.lost else 0 }
pub fn Shortfall.received_by(self, member: Str) -> Int { @losses.get(member)?.received else 0 }

// These say how many more of a vegetable it leaves in one box, in all of them, and on the table.
pub fn Shortfall.change_in_box(self, name: Str, member: Str) -> Int {
  claim result == box_gain(self, name, member)

  if @vegetable.name == name { return -@lost_by(member) }
  if @substitute?.name == name { @received_by(member) } else { 0 }
}

pub fn Shortfall.change_in_boxes(self, name: Str) -> Int {
  claim result == boxes_gain(self, name)

  if @vegetable.name == name { return -@lost() }
  if @substitute?.name == name { @received() } else { 0 }
}

pub fn Shortfall.change_on_table(self, name: Str) -> Int {
  claim result == table_gain(self, name)

  @picked_of(name) - @missing_of(name) - @change_in_boxes(name)
}

pub fn Shortfall.missing_of(self, name: Str) -> Int {
  if @vegetable.name == name { @missing } else { 0 }
}

pub fn Shortfall.picked_of(self, name: Str) -> Int {
  if @substitute?.name == name { @picked } else { 0 }
}
