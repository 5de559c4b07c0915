// One week's boxes and swap table. Every function that changes a Market has to prove its claims.
part market_skipping
part market_stocking
part market_swapping

import unicode
import server/store
import ../share/produce { Move, Offer, cost, opposite }
import ../share/refusal { Refusal }
import ./crop { Crop }
import ./swap_rules { has_moved, keeps_others_swaps }

pub type Market {
  pub readonly crops: Map<Text, Crop> = Map(),  // by name
  pub readonly members: Set<Text> = Set(),      // those who have a box
  pub readonly skipped: Set<Text> = Set(),      // those who've chosen to go without
}
  // The lists and the shortfalls only go by `members`, so none of them reaches someone who skips.
  claim every member in @skipped { not @members.has(member) }
  claim every name, crop in @crops { crop.offer.name == name }
  // Only a standard box can have gone.
  // allow(slow-guard): a week has a few dozen vegetables at most.
  claim every _, crop in @crops {
    every member, change in crop.changes { change == 0 or @members.has(member) }
  }
  // Nobody has taken more points than they've given up.
  // allow(slow-guard): as above.
  claim every member in @members { points_gained(@crops, member) <= 0 }

pub Market is store.Row

// How much more a member's box is worth than the standard one.
spec fn points_gained(crops: Map<Text, Crop>, member: Str) -> Int {
  crops.values().sum(crop => crop.points_gained(member))
}

pub fn Market.new() -> Market { Market {} }

// The points that a member has given up and not yet spent.
pub fn Market.spare_points(self, member: Str) -> Int {
  claim result == -points_gained(@crops, member)

  -@crops.values().sum(crop => crop.offer.points * crop.change_for(member))
}

pub fn Market.is_standard(self, member: Str) -> Bool {
  @crops.all((_, crop) => crop.change_for(member) == 0)
}

pub fn Market.has_swaps(self) -> Bool { @crops.any((_, crop) => crop.is_swapped()) }

pub fn Market.offers(self) -> List<Offer> { @sorted_crops().map(crop => crop.offer) }

pub fn Market.sorted_crops(self) -> List<Crop> {
  claim @has_just(result)

  @crops.values().sorted_by(crop => unicode.name_key(crop.offer.name))
}

// Whether these are all of its vegetables, once each, in any order.
pub spec fn Market.has_just(self, listed: [Crop]) -> Bool {
  are_its_own = every i, crop in listed {
    identical(@crops.get(crop.offer.name), some(crop))
      and every j in 0..i { listed[j].offer.name != crop.offer.name }
  }

  are_its_own and every name, _ in @crops {
    any crop in listed { crop.offer.name == name }
  }
}
