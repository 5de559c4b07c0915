// A week's totals for each vegetable, for farmers and packers.
import fields
import ./crop { Crop }
import ./market { Market }

// `given` adds up what boxes have less of than the standard, and `taken` what they have more of.
pub data Tally {
  key name: Text,
  unit: Text,
  points: Int,
  per_box: Int,
  extras: Int,
  harvest: Int,
  given: Int,
  taken: Int,
  in_boxes: Int,
  on_table: Int,
}

pub Tally is fields.Fields

pub fn tallies(market: Market, boxes: Int) -> List<Tally> {
  claim are_tallies_of(result, market, boxes)

  market.sorted_crops().map(crop => {
    (offer, changes) = (crop.offer, crop.changes.values())
    Tally {
      name: offer.name,
      unit: offer.unit,
      points: offer.points,
      per_box: offer.per_box,
      extras: offer.extras,
      harvest: boxes * offer.per_box + offer.extras,
      given: crop.given(),
      taken: crop.taken(),
      in_boxes: boxes * offer.per_box + changes.sum(),
      on_table: crop.on_table,
    }
  })
}

// Whether each vegetable has one tally, and it's right.
pub spec fn are_tallies_of(listed: [Tally], market: Market, boxes: Int) -> Bool {
  are_right = every i, tally in listed {
    market.crops.get(tally.name) is some(crop)
      and tally.is_of(crop, boxes)
      and every j in 0..i { listed[j].name != tally.name }
  }

  are_right and every name, _ in market.crops {
    any tally in listed { tally.name == name }
  }
}

spec fn Tally.is_of(self, crop: Crop, boxes: Int) -> Bool {
  has_its_terms = @unit == crop.offer.unit
    and @points == crop.offer.points
    and @per_box == crop.offer.per_box
    and @extras == crop.offer.extras

  // The harvest doesn't depend on any swap, and all of it goes into boxes or is left over.
  has_its_terms
    and @harvest == boxes * @per_box + @extras
    and @on_table == crop.on_table
    and @in_boxes + @on_table == @harvest
    and @extras + @given - @taken == @on_table
}

// Packers who fill each member's box have used just what the tally says goes into boxes.
pub proof fn boxes_add_up(market: Market, listed: [Tally], tally: Tally) {
  require are_tallies_of(listed, market, market.members.size) and listed.has(tally)
  claim market.crops.get(tally.name) is some(crop)
    and tally.in_boxes
      == market.members.keys().sum(member => tally.per_box + (crop.changes.get(member) else 0))

  if market.crops.get(tally.name) is some(crop) { changes_add_up(crop.changes, market.members) }
}

proof fn changes_add_up(changes: Map<Text, Int>, members: Set<Text>) {
  require every member, change in changes { change == 0 or members.has(member) }
  claim members.keys().sum(member => changes.get(member) else 0) == changes.values().sum()

  sum_by_rows_or_columns(
    members.keys(),
    changes.entry_list(),
    (member, entry) => if entry.key == member { entry.value } else { 0 },
    member => changes.get(member) else 0,
    entry => entry.value,
  )
}
