// What a week really has. Its market stays as it was at the cutoff, and its shortfalls are laid
// over that, so taking one back puts every box and leftover as it was. Only the week's seal stays.
part harvest_sharing

import unicode
import ../share/produce { Item, Missing, Offer }
import ./amounts { can_bear, points_lost_by, real_box, real_table, total_lost, total_received }
import ./crop { Crop }
import ./market { Market }
import ./rationing { Holder, ration }
import ./shortfall { Shortfall }

// The shortfalls are in the order that they were recorded.
pub data Harvest { market: Market, shortfalls: List<Shortfall> }

// One of the week's vegetables, as it was at the cutoff. There was none of a new substitute then.
pub fn Harvest.crop(self, name: Str) -> Crop? {
  claim if result is some(crop) { crop.offer.name == name }
  claim if result is some(crop) and not @market.crops.has(name) {
    crop.offer.per_box == 0 and crop.offer.extras == 0 and crop.changes.size == 0
  }

  crop_in(@market, @shortfalls, name)
}

fn crop_in(market: Market, shortfalls: [Shortfall], name: Str) -> Crop? {
  if market.crops.get(name) is some(crop) { return crop }
  first = try shortfalls.first_where(shortfall => shortfall.substitute?.name == name)
  unplanned(try first.substitute)
}

fn unplanned(item: Item) -> Crop {
  Crop(Offer { name: item.name, unit: item.unit, points: item.points, per_box: 0, extras: 0 })
}

pub fn Harvest.sorted_crops(self) -> List<Crop> {
  claim @has_just(result)

  var crops = copy @market.crops
  for done, shortfall in @shortfalls {
    invariant every name, crop in crops { crop.offer.name == name }
    invariant every name: Text {
      identical(crops.get(name), crop_in(@market, @shortfalls[..done], name))
    }

    if shortfall.substitute is some(item) and not crops.has(item.name) {
      crops[item.name] = unplanned(item)
    }
  }

  crops.values().sorted_by(crop => unicode.name_key(crop.offer.name))
}

// Whether these are all of its vegetables, once each, in any order.
pub spec fn Harvest.has_just(self, listed: [Crop]) -> Bool {
  are_its_own = every i, crop in listed {
    identical(@crop(crop.offer.name), some(crop))
      and every j in 0..i { listed[j].offer.name != crop.offer.name }
  }

  are_its_own and every name: Text {
    @crop(name) is none or any crop in listed { crop.offer.name == name }
  }
}

pub fn Harvest.in_box(self, name: Str, member: Str) -> Int {
  claim result == real_box(self, name, member)

  at_cutoff = @market.crops.get(name)?.in_box(member) else 0
  at_cutoff + @shortfalls.sum(shortfall => shortfall.change_in_box(name, member))
}

// How many more of one of its vegetables a member has than the standard box, or how many fewer.
pub fn Harvest.change_for(self, crop: Crop, member: Str) -> Int {
  claim if identical(@crop(crop.offer.name), some(crop)) {
    real_box(self, crop.offer.name, member) == crop.offer.per_box + result
  }

  crop.change_for(member)
    + @shortfalls.sum(shortfall => shortfall.change_in_box(crop.offer.name, member))
}

pub fn Harvest.left_over(self, name: Str) -> Int {
  claim result == real_table(self, name)

  at_cutoff = @market.crops.get(name)?.on_table else 0
  at_cutoff + @shortfalls.sum(shortfall => shortfall.change_on_table(name))
}

// Nothing is taken off for the substitutes that the box received.
pub fn Harvest.points_lost(self, member: Str) -> Int {
  claim result == points_lost_by(self, member)

  @shortfalls.sum(shortfall => shortfall.lost_by(member) * shortfall.vegetable.points)
}
