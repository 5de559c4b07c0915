// What a week's boxes and table really hold, as the claims put it. Nothing here runs, and it reads
// the fields itself, so that it shares no mistake with the code.
import ./harvest { Harvest }
import ./shortfall { Shortfall }

pub spec fn real_box(harvest: Harvest, name: Str, member: Str) -> Int {
  box_at_cutoff(harvest, name, member) + harvest.shortfalls.sum(it => box_gain(it, name, member))
}

pub spec fn real_table(harvest: Harvest, name: Str) -> Int {
  at_cutoff = harvest.market.crops.get(name)?.on_table else 0
  at_cutoff + harvest.shortfalls.sum(it => table_gain(it, name))
}

spec fn box_at_cutoff(harvest: Harvest, name: Str, member: Str) -> Int {
  crop = harvest.market.crops.get(name) else return 0
  crop.offer.per_box + (crop.changes.get(member) else 0)
}

pub spec fn box_gain(shortfall: Shortfall, name: Str, member: Str) -> Int {
  loss = shortfall.losses.get(member) else return 0
  (if shortfall.substitute?.name == name { loss.received } else { 0 })
    - (if shortfall.vegetable.name == name { loss.lost } else { 0 })
}

pub spec fn boxes_gain(shortfall: Shortfall, name: Str) -> Int {
  (if shortfall.substitute?.name == name { total_received(shortfall) } else { 0 })
    - (if shortfall.vegetable.name == name { total_lost(shortfall) } else { 0 })
}

pub spec fn table_gain(shortfall: Shortfall, name: Str) -> Int {
  (if shortfall.substitute?.name == name {
    shortfall.picked - total_received(shortfall)
  } else {
    0
  })
    - (if shortfall.vegetable.name == name { shortfall.missing - total_lost(shortfall) } else { 0 })
}

pub spec fn total_lost(shortfall: Shortfall) -> Int {
  shortfall.losses.values().sum(loss => loss.lost)
}

pub spec fn total_received(shortfall: Shortfall) -> Int {
  shortfall.losses.values().sum(loss => loss.received)
}

pub spec fn points_lost_by(harvest: Harvest, member: Str) -> Int {
  harvest.shortfalls.sum(it => (it.losses.get(member)?.lost else 0) * it.vegetable.points)
}

// Whether a new shortfall is on the week's terms, and takes only what's there, from real boxes.
pub spec fn can_bear(harvest: Harvest, shortfall: Shortfall) -> Bool {
  name = shortfall.vegetable.name
  are_in_boxes = every member, loss in shortfall.losses {
    harvest.market.members.has(member) and loss.lost <= real_box(harvest, name, member)
  }

  is_supplied = if shortfall.substitute is some(item) {
    (harvest.crop(item.name)?.offer.item() else item) == item
      and total_received(shortfall) <= real_table(harvest, item.name) + shortfall.picked
  }

  harvest.crop(name)?.offer.item() == shortfall.vegetable
    and are_in_boxes
    and shortfall.missing <= real_table(harvest, name) + total_lost(shortfall)
    and is_supplied
}

// Whether each shortfall could be borne by what the earlier ones left.
pub spec fn is_sound(harvest: Harvest) -> Bool {
  every i, shortfall in harvest.shortfalls { can_bear(after_first(i, harvest), shortfall) }
}

pub spec fn after_first(count: Int, harvest: Harvest) -> Harvest {
  require 0 <= count <= harvest.shortfalls.size

  Harvest { market: harvest.market, shortfalls: harvest.shortfalls[..count] }
}

pub proof fn nothing_is_negative(harvest: Harvest, name: Str, member: Str) {
  require is_sound(harvest)
  claim real_box(harvest, name, member) >= 0 and real_table(harvest, name) >= 0
  decreases harvest.shortfalls.size

  if harvest.shortfalls.size > 0 {
    nothing_is_negative(after_first(harvest.shortfalls.size - 1, harvest), name, member)
  }
}
