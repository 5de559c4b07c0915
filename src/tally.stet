// A week's totals for each vegetable, for farmers and packers.
import fields
import ./market { Market }

// `given` adds up what boxes have less of than the standard, and `taken` what they have more of.
pub data Tally {
  key name: Text,
  unit: Text,
  points: Int,
  per_box: Int,
  extras: Int,
  harvest: Int,
  given: Int,
  taken: Int,
  in_boxes: Int,
  on_table: Int,
}

pub Tally is fields.Fields

pub fn tallies(market: Market, boxes: Int) -> List<Tally> {
  market.sorted_crops().map(crop => {
    (offer, changes) = (crop.offer, crop.changes.values())
    Tally {
      name: offer.name,
      unit: offer.unit,
      points: offer.points,
      per_box: offer.per_box,
      extras: offer.extras,
      harvest: boxes * offer.per_box + offer.extras,
      given: changes.sum(change => max(0, -change)),
      taken: changes.sum(change => max(0, change)),
      in_boxes: boxes * offer.per_box + changes.sum(),
      on_table: crop.on_table,
    }
  })
}
