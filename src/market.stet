// One week's boxes and swap table, and the swaps between them.
import unicode
import server/store
import ../share/produce { Move, Offer, cost, opposite }
import ../share/refusal { Refusal }
import ./crop { Crop }

// Why a farmer can't change a vegetable's terms.
pub type OfferRefusal = already_swapped(name: Text) | extras_taken(name: Text, count: Int)

pub type Market {
  pub readonly crops: Map<Text, Crop> = Map(),  // by name
  pub readonly members: Set<Text> = Set(),      // those who have a box
}
  claim every name, crop in @crops { crop.offer.name == name }
  // allow(slow-guard): a week has a few dozen vegetables at most.
  claim every _, crop in @crops {
    every member, _ in crop.changes { @members.has(member) }
  }
  // Nobody has taken more points than they've given up.
  // allow(slow-guard): as above.
  claim every member in @members { points_gained(@crops, member) <= 0 }

pub Market is store.Row

// How much more a member's box is worth than the standard one.
spec fn points_gained(crops: Map<Text, Crop>, member: Str) -> Int {
  crops.values().sum(crop => crop.points_gained(member))
}

pub fn Market.new() -> Market { Market {} }

// The points that a member has given up and not yet spent.
pub fn Market.spare_points(self, member: Str) -> Int {
  claim result == -points_gained(@crops, member)

  -@crops.values().sum(crop => crop.offer.points * crop.change_for(member))
}

pub fn Market.is_standard(self, member: Str) -> Bool {
  @crops.all((_, crop) => crop.change_for(member) == 0)
}

// ## Swapping

pub fn Market.swap(edit self, member: Str, moves: [Move]) {
  // A swap is accepted exactly when it's possible and the member can pay for it.
  claim succeeds == (old self).allows(member, moves)

  // It fails whole, or else every move is made and nothing else changes.
  claim if fails { identical(self, old self) }
  claim identical(@members, old @members) and @crops.keys() == (old @crops).keys()
  claim if succeeds {
    every name, was in old @crops {
      @crops.get(name) is some(crop) and crop.is_after_move(was, member, count_of(moves, name))
    }
  }

  claim every name, crop in @crops {
    (old @crops).get(name) is some(was) and every other: Text {
      other == member or crop.changes.get(other) == was.changes.get(other)
    }
  }

  // The farm has as much of each vegetable as it had.
  claim every name, was in old @crops {
    @crops.get(name) is some(crop) and crop.total(@members.size) == was.total(@members.size)
  }

  if @refusal(member, moves) is some(refusal) { fail refusal }

  // A member may be short of points partway through, so the moves are made on a copy.
  var crops = copy @crops
  for done, move in moves {
    invariant crops.keys() == @crops.keys()
    invariant every name, was in @crops {
      crops.get(name) is some(crop)
        and crop.is_after_move(was, member, count_of(moves[..done], name))
    }

    invariant every who in @members {
      points_gained(crops, who)
        == points_gained(@crops, who)
          + if who == member { moves[..done].sum(made => made.cost()) } else { 0 }
    }

    make_move(edit crops, member, move)
  }

  @crops = crops
}

fn make_move(edit crops: Map<Text, Crop>, member: Str, move: Move) {
  proved require crops.get(move.name)?.offer.points == move.points
  claim every who: Text {
    points_gained(crops, who) - points_gained(old crops, who)
      == if who == member { move.cost() } else { 0 }
  }

  edit crop = crops.get(move.name) else panic("a swap's vegetables have been checked")
  crop.move(member, move.count)
}

spec fn count_of(moves: [Move], name: Str) -> Int {
  moves.sum(move => if move.name == name { move.count } else { 0 })
}

spec fn Market.allows(self, member: Str, moves: [Move]) -> Bool {
  are_possible = every move in moves {
    @crops.get(move.name) is some(crop)
      and move.unit == crop.offer.unit
      and move.points == crop.offer.points
      and crop.on_table - move.count >= 0
      and crop.offer.per_box + (crop.changes.get(member) else 0) + move.count >= 0
  }

  are_distinct = every i in 0..moves.size {
    every j in 0..i { moves[j].name != moves[i].name }
  }

  is_paid_for = points_gained(@crops, member) + moves.sum(move => move.points * move.count) <= 0

  @members.has(member) and moves.size > 0 and are_possible and are_distinct and is_paid_for
}

// Returns why a swap would be refused, or none if it would be made.
pub fn Market.refusal(self, member: Str, moves: [Move]) -> Refusal? {
  claim (result is none) == @allows(member, moves)

  if not @members.has(member) { return :no_box }
  if moves.is_empty() { return :nothing_to_swap }
  for i, move in moves {
    name = move.name
    if moves[..i].any(earlier => earlier.name == name) { return :listed_twice }
    crop = @crops.get(name) else return :terms_changed(name)
    if move.unit != crop.offer.unit or move.points != crop.offer.points {
      return :terms_changed(name)
    }

    if move.count > crop.on_table { return :not_on_table(name, crop.on_table) }
    if -move.count > crop.in_box(member) { return :not_in_box(name, crop.in_box(member)) }
  }

  short = cost(moves) - @spare_points(member)
  if short > 0 { :too_few_points(short) } else { none }
}

// Reverses a swap that had these moves.
pub fn Market.undo(edit self, member: Str, moves: [Move]) {
  // It's refused unless all that the member gave is on the table.
  claim if succeeds {
    every move in moves {
      (old @crops).get(move.name) is some(was) and was.on_table >= -move.count
    }
  }

  claim if fails { identical(self, old self) }

  @swap(member, opposite(moves))
}

// ## The farmer's changes

// Gives someone a standard box, unless they have a box already.
pub fn Market.add_box(edit self, member: Str) { _ = @members.add(member) }

// A box stays if its member has swapped, since others may have taken what they gave.
pub fn Market.remove_unswapped_box(edit self, member: Str) {
  if not @crops.any((_, crop) => crop.changes.has(member)) { _ = @members.swap_remove(member) }
}

pub fn Market.has_swaps(self) -> Bool { @crops.any((_, crop) => crop.is_swapped()) }

pub fn Market.offers(self) -> List<Offer> { @sorted_crops().map(crop => crop.offer) }

pub fn Market.sorted_crops(self) -> List<Crop> {
  @crops.values().sorted_by(crop => unicode.name_key(crop.offer.name))
}

// Returns this market with just these vegetables, and with everyone's swaps as they were.
pub fn Market.with_offers(self, offers: [Offer]) -> Market {
  claim if succeeds { result.has_same_swaps(self) }

  var revised = copy self
  for name, _ in @crops {
    invariant revised.has_same_swaps(self)

    if not offers.any(offer => offer.name == name) { revised.withdraw(name) }
  }

  for offer in offers {
    invariant revised.has_same_swaps(self)

    revised.stock(offer)
  }

  revised
}

spec fn Market.has_same_swaps(self, other: Market) -> Bool {
  @has_swaps_of(other) and other.has_swaps_of(self)
}

spec fn Market.has_swaps_of(self, other: Market) -> Bool {
  every name, crop in other.crops {
    if crop.changes.size > 0 {
      @crops.get(name) is some(same)
        and identical(same.changes, crop.changes)
        and same.offer.unit == crop.offer.unit
        and same.offer.points == crop.offer.points
        and same.offer.per_box == crop.offer.per_box
    }
  }
}

fn Market.stock(edit self, offer: Offer) {
  @crops[offer.name] = match @crops.get(offer.name) {
    some(crop) if crop.is_swapped() => restocked(crop, offer)
    else => Crop(offer)
  }
}

// People have relied on a swapped vegetable's terms, so only its extras can change.
fn restocked(crop: Crop, offer: Offer) -> Crop {
  if offer != (Offer { ..crop.offer, extras: offer.extras }) {
    fail OfferRefusal.already_swapped(offer.name)
  }

  taken = crop.offer.extras - crop.on_table
  if offer.extras < taken { fail OfferRefusal.extras_taken(offer.name, taken) }
  crop.with_extras(offer.extras)
}

fn Market.withdraw(edit self, name: Str) {
  if @crops.get(name) is some(crop) and crop.is_swapped() {
    fail OfferRefusal.already_swapped(name)
  }

  _ = @crops.swap_remove(name)
}
