// How a farmer changes a market.
part of market

// Why a farmer can't change a vegetable's terms.
pub type OfferRefusal = already_swapped(name: Text) | extras_taken(name: Text, count: Int)

// Gives someone a standard box, unless they have a box already.
pub fn Market.add_box(edit self, member: Str) { _ = @members.add(member) }

// A box stays if its member has swapped, since others may have taken what they gave.
pub fn Market.remove_unswapped_box(edit self, member: Str) {
  if not @crops.any((_, crop) => crop.changes.has(member)) { _ = @members.swap_remove(member) }
}

// Returns this market with just these vegetables, and with everyone's swaps as they were.
pub fn Market.with_offers(self, offers: [Offer]) -> Market {
  claim if succeeds { result.has_same_swaps(self) }

  var revised = copy self
  for name, _ in @crops {
    invariant revised.has_same_swaps(self)

    if not offers.any(offer => offer.name == name) { revised.withdraw(name) }
  }

  for offer in offers {
    invariant revised.has_same_swaps(self)

    revised.stock(offer)
  }

  revised
}

spec fn Market.has_same_swaps(self, other: Market) -> Bool {
  @has_swaps_of(other) and other.has_swaps_of(self)
}

spec fn Market.has_swaps_of(self, other: Market) -> Bool {
  every name, crop in other.crops {
    if crop.changes.size > 0 {
      @crops.get(name) is some(same)
        and identical(same.changes, crop.changes)
        and same.offer.unit == crop.offer.unit
        and same.offer.points == crop.offer.points
        and same.offer.per_box == crop.offer.per_box
    }
  }
}

fn Market.stock(edit self, offer: Offer) {
  @crops[offer.name] = match @crops.get(offer.name) {
    some(crop) if crop.is_swapped() => restocked(crop, offer)
    else => Crop(offer)
  }
}

// People have relied on a swapped vegetable's terms, so only its extras can change.
fn restocked(crop: Crop, offer: Offer) -> Crop {
  if offer != (Offer { ..crop.offer, extras: offer.extras }) {
    fail OfferRefusal.already_swapped(offer.name)
  }

  taken = crop.offer.extras - crop.on_table
  if offer.extras < taken { fail OfferRefusal.extras_taken(offer.name, taken) }
  crop.with_extras(offer.extras)
}

fn Market.withdraw(edit self, name: Str) {
  if @crops.get(name) is some(crop) and crop.is_swapped() {
    fail OfferRefusal.already_swapped(name)
  }

  _ = @crops.swap_remove(name)
}
