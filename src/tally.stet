// A week's totals for each vegetable and each shortfall, for farmers and packers.
import fields
import ../share/produce { Item, Name, Points, Unit }
import ./amounts { box_gain, boxes_gain, is_sound, real_box, real_table, table_gain }
import ./crop { Crop }
import ./harvest { Harvest }
import ./shortfall { Shortfall }

// `given` adds up what swaps left boxes with less of than the standard, and `taken` what they left
// them with more of. `harvest`, `in_boxes` and `on_table` are what the shortfalls have left.
pub data Tally {
  key name: Name,
  unit: Unit,
  points: Points,
  per_box: Int,
  extras: Int,
  missing: Int,
  picked: Int,
  harvest: Int,
  given: Int,
  taken: Int,
  in_boxes: Int,
  on_table: Int,
}

pub Tally is fields.Fields

pub fn tallies(harvest: Harvest, boxes: Int) -> List<Tally> {
  claim are_tallies_of(result, harvest, boxes)

  harvest.sorted_crops().map(crop => tally_of(crop, harvest, boxes))
}

fn tally_of(crop: Crop, harvest: Harvest, boxes: Int) -> Tally {
  proved require identical(harvest.crop(crop.offer.name), some(crop))
  claim result.name == crop.offer.name and result.is_of(crop, harvest, boxes)

  (offer, shortfalls) = (crop.offer, harvest.shortfalls)
  planned = boxes * offer.per_box + offer.extras
  missing = shortfalls.sum(shortfall => shortfall.missing_of(offer.name))
  picked = shortfalls.sum(shortfall => shortfall.picked_of(offer.name))
  proof gains_add_up(shortfalls, offer.name)
  at_cutoff = boxes * offer.per_box + crop.changes.values().sum()
  Tally {
    name: offer.name,
    unit: offer.unit,
    points: offer.points,
    per_box: offer.per_box,
    extras: offer.extras,
    missing,
    picked,
    harvest: planned - missing + picked,
    given: crop.under_standard(),
    taken: crop.over_standard(),
    in_boxes: at_cutoff + shortfalls.sum(shortfall => shortfall.change_in_boxes(offer.name)),
    on_table: harvest.left_over(offer.name),
  }
}

// `boxes` counts those that it changed, and `lost` and `received` add up what it did to them.
pub data ShortfallTally {
  key id: Text,
  vegetable: Item,
  missing: Int,
  substitute: Item?,
  boxes: Int,
  lost: Int,
  received: Int,
  picked: Int,
}

pub fn shortfall_tallies(harvest: Harvest) -> List<ShortfallTally> {
  harvest.shortfalls.map(shortfall => ShortfallTally {
    id: shortfall.id,
    vegetable: shortfall.vegetable,
    missing: shortfall.missing,
    substitute: shortfall.substitute,
    boxes: shortfall.losses.size,
    lost: shortfall.lost(),
    received: shortfall.received(),
    picked: shortfall.picked,
  })
}

// Whether each vegetable has one tally, and it's right.
pub spec fn are_tallies_of(listed: [Tally], harvest: Harvest, boxes: Int) -> Bool {
  are_right = every i, tally in listed {
    harvest.crop(tally.name) is some(crop)
      and tally.is_of(crop, harvest, boxes)
      and every j in 0..i { listed[j].name != tally.name }
  }

  are_right and every name: Text {
    harvest.crop(name) is none or any tally in listed { tally.name == name }
  }
}

spec fn Tally.is_of(self, crop: Crop, harvest: Harvest, boxes: Int) -> Bool {
  has_its_terms = @unit == crop.offer.unit
    and @points == crop.offer.points
    and @per_box == crop.offer.per_box
    and @extras == crop.offer.extras

  has_its_shortfalls = @missing
      == harvest.shortfalls.sum(it => if it.vegetable.name == @name { it.missing } else { 0 })
    and @picked
      == harvest.shortfalls.sum(it => if it.substitute?.name == @name { it.picked } else { 0 })

  // The harvest doesn't depend on any swap, and all of it goes into boxes or is left over.
  has_its_terms
    and has_its_shortfalls
    and @harvest == boxes * @per_box + @extras - @missing + @picked
    and @on_table == real_table(harvest, @name)
    and @in_boxes
      == boxes * @per_box
        + crop.changes.values().sum()
        + harvest.shortfalls.sum(it => boxes_gain(it, @name))
    and @in_boxes + @on_table == @harvest
    and @extras + @given - @taken == crop.on_table
}

// Packers who fill each member's box have used just what the tally says goes into boxes.
pub proof fn boxes_add_up(harvest: Harvest, listed: [Tally], tally: Tally) {
  require are_tallies_of(listed, harvest, harvest.market.members.size) and listed.has(tally)
  require is_sound(harvest)
  claim tally.in_boxes
    == harvest.market.members.keys().sum(member => real_box(harvest, tally.name, member))

  (members, name) = (harvest.market.members, tally.name)
  if harvest.crop(name) is some(crop) {
    changes_add_up(crop.changes, members)
    prove members.keys().sum(member => real_box(harvest, name, member))
      == members.size * crop.offer.per_box
        + members.keys().sum(member => crop.changes.get(member) else 0)
        + members.keys().sum(member => harvest.shortfalls.sum(it => box_gain(it, name, member)))
  }

  prove every shortfall in harvest.shortfalls {
    members.keys().sum(member => box_gain(shortfall, name, member)) == boxes_gain(shortfall, name)
  } by {
    losses_add_up(shortfall, members, name)
  }

  sum_by_rows_or_columns(
    members.keys(),
    harvest.shortfalls,
    (member, shortfall) => box_gain(shortfall, name, member),
    member => harvest.shortfalls.sum(it => box_gain(it, name, member)),
    shortfall => boxes_gain(shortfall, name),
  )
}

proof fn gains_add_up(shortfalls: [Shortfall], name: Str) {
  claim shortfalls.sum(it => boxes_gain(it, name)) + shortfalls.sum(it => table_gain(it, name))
    == shortfalls.sum(it => it.picked_of(name)) - shortfalls.sum(it => it.missing_of(name))

  if shortfalls.size > 0 { gains_add_up(shortfalls[..shortfalls.size - 1], name) }
}

proof fn losses_add_up(shortfall: Shortfall, members: Set<Text>, name: Str) {
  require every member, _ in shortfall.losses { members.has(member) }
  claim members.keys().sum(member => box_gain(shortfall, name, member))
    == boxes_gain(shortfall, name)

  sum_by_rows_or_columns(
    members.keys(),
    shortfall.losses.entry_list(),
    (member, entry) => if entry.key == member { box_gain(shortfall, name, entry.key) } else { 0 },
    member => box_gain(shortfall, name, member),
    entry => box_gain(shortfall, name, entry.key),
  )
}

proof fn changes_add_up(changes: Map<Text, Int>, members: Set<Text>) {
  require every member, change in changes { change == 0 or members.has(member) }
  claim members.keys().sum(member => changes.get(member) else 0) == changes.values().sum()

  sum_by_rows_or_columns(
    members.keys(),
    changes.entry_list(),
    (member, entry) => if entry.key == member { entry.value } else { 0 },
    member => changes.get(member) else 0,
    entry => entry.value,
  )
}
