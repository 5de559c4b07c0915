// How a farmer changes a market.
part of market

// Why a farmer can't change a vegetable's terms.
pub type OfferRefusal = already_swapped(name: Text) | extras_taken(name: Text, count: Int)

// Gives someone a standard box, unless they have a box already or have skipped it.
pub fn Market.add_box(edit self, member: Str) {
  claim every who: Text {
    @members.has(who) == ((who == member and not @skipped.has(who)) or (old @members).has(who))
  }

  claim identical(@crops, old @crops) and identical(@skipped, old @skipped)

  if not @skipped.has(member) { _ = @members.add(member) }
}

// Any other box stays, since removing it would change the table. The member stays in each crop's
// changes, at 0, so that what they swapped keeps its terms.
pub fn Market.remove_standard_box(edit self, member: Str) {
  spec differs = any _, crop in old @crops { (crop.changes.get(member) else 0) != 0 }
  claim every who: Text {
    @members.has(who) == ((old @members).has(who) and (who != member or differs))
  }

  claim identical(@crops, old @crops) and identical(@skipped, old @skipped)

  if @is_standard(member) { _ = @members.swap_remove(member) }
}

// Returns this market with just these vegetables, and with everyone's swaps and skips as they were.
pub fn Market.with_offers(self, offers: [Offer]) -> Market {
  // It's refused only if it would go back on a swap.
  claim succeeds == @allows_offers(offers)
  claim if succeeds {
    result.has_same_swaps(self)
      and identical(result.members, @members)
      and identical(result.skipped, @skipped)
  }

  // Each vegetable that was offered is there, on the terms that were offered, and no other is.
  claim if succeeds {
    (every offer in offers { result.crops.has(offer.name) })
      and every _, crop in result.crops { offers.has(crop.offer) }
  }

  // The table never loses what members have given up.
  claim if succeeds {
    every name, was in @crops { was.changes.size == 0 or result.keeps_gifts(name, was) }
  }

  var revised = copy self
  for name, _ in @crops {
    invariant revised.has_same_swaps(self)
    invariant identical(revised.members, @members) and identical(revised.skipped, @skipped)
    invariant every name, was in @crops { was.changes.size == 0 or revised.keeps_gifts(name, was) }
    invariant every kept, _ in revised.crops {
      _rest.has(kept) or any offer in offers { offer.name == kept }
    }

    if not offers.any(offer => offer.name == name) { revised.withdraw(name) }
  }

  for done, offer in offers {
    invariant revised.has_same_swaps(self)
    invariant identical(revised.members, @members) and identical(revised.skipped, @skipped)
    invariant every i in 0..done {
      @allows_offer(offers[i]) and revised.crops.has(offers[i].name)
    }

    invariant every name, crop in revised.crops {
      offers.has(crop.offer) or any i in done..offers.size { offers[i].name == name }
    }

    invariant every name, was in @crops { was.changes.size == 0 or revised.keeps_gifts(name, was) }

    revised.stock(offer, self)
  }

  revised
}

spec fn Market.allows_offers(self, offers: [Offer]) -> Bool {
  keeps_swapped = every name, crop in @crops {
    if crop.changes.size > 0 {
      any offer in offers { offer.name == name }
    }
  }

  keeps_swapped and every offer in offers { @allows_offer(offer) }
}

// A swapped vegetable has to keep its terms, and the extras that have been taken.
spec fn Market.allows_offer(self, offer: Offer) -> Bool {
  if @crops.get(offer.name) is some(crop) and crop.changes.size > 0 {
    offer.unit == crop.offer.unit
      and offer.points == crop.offer.points
      and offer.per_box == crop.offer.per_box
      and allows_extras(crop, offer.extras)
  }
}

// Any one of three reasons shows that no extra which has been taken would come off.
spec fn allows_extras(crop: Crop, extras: Int) -> Bool {
  is_not_lowered = extras >= crop.offer.extras

  // They'd cover all that boxes have over the standard one, so every gift could still go back.
  covers_boxes = extras >= crop.changes.values().sum(change => max(0, change))

  // The table would keep every gift but those that had gone before the extras came.
  leaves_gifts = crop.on_table - (crop.offer.extras - extras) >= recent_gifts(crop)

  is_not_lowered or covers_boxes or leaves_gifts
}

// The gifts that were on the table when extras were last added, and what each box has lost since.
spec fn recent_gifts(crop: Crop) -> Int {
  crop.restocked.gifts + crop.changes.entry_list().sum(it => {
    max(0, (crop.restocked.changes.get(it.key) else 0) - it.value)
  })
}

// Whether the table has no less of a vegetable than it had, or else enough to refill every box, or
// else all the gifts that hadn't gone before the extras came.
spec fn Market.keeps_gifts(self, name: Str, was: Crop) -> Bool {
  given = was.changes.values().sum(change => max(0, -change))
  @crops.get(name) is some(crop)
    and crop.on_table >= min(was.on_table, min(given, recent_gifts(was)))
}

spec fn Market.has_same_swaps(self, other: Market) -> Bool {
  @has_swapped_crops_of(other) and other.has_swapped_crops_of(self)
}

// Whether each vegetable that's been swapped in `other` is here, with the same swaps and terms.
spec fn Market.has_swapped_crops_of(self, other: Market) -> Bool {
  every name, crop in other.crops {
    if crop.changes.size > 0 {
      @crops.get(name) is some(same)
        and identical(same.changes, crop.changes)
        and same.offer.unit == crop.offer.unit
        and same.offer.points == crop.offer.points
        and same.offer.per_box == crop.offer.per_box
    }
  }
}

// An offer is judged by the `original` market, whichever others have been stocked since.
fn Market.stock(edit self, offer: Offer, original: Market) {
  proved require @has_same_swaps(original)
  claim succeeds == original.allows_offer(offer)
  claim if succeeds { @crops.get(offer.name)?.offer == offer }

  @crops[offer.name] = match original.crops.get(offer.name) {
    some(crop) if crop.is_swapped() => revised_crop(crop, offer)
    else => Crop(offer)
  }
}

// People have relied on a swapped vegetable's terms, so only its extras can change.
fn revised_crop(crop: Crop, offer: Offer) -> Crop {
  if offer != (Offer { ..crop.offer, extras: offer.extras }) {
    fail OfferRefusal.already_swapped(offer.name)
  }

  taken = crop.extras_taken()
  if offer.extras < taken { fail OfferRefusal.extras_taken(offer.name, taken) }
  crop.with_extras(offer.extras)
}

fn Market.withdraw(edit self, name: Str) {
  if @crops.get(name) is some(crop) and crop.is_swapped() {
    fail OfferRefusal.already_swapped(name)
  }

  _ = @crops.swap_remove(name)
}
