// What a member will really get. None of it depends on any other box.
import ../share/produce { Item }
import ../share/shortage { Shortage }
import ./amounts { real_box }
import ./crop { Crop }
import ./harvest { Harvest }

// `swapped` is how many more the member's swaps left them than the standard box, or how many fewer.
pub data Portion { item: Item, count: Int, swapped: Int }

pub fn contents_for(harvest: Harvest, member: Str) -> List<Portion> {
  claim are_contents_of(result, harvest, member)

  crops = harvest.sorted_crops().filter(crop => is_listed(harvest, crop, member))
  crops.map(crop => Portion {
    item: crop.offer.item(),
    count: harvest.in_box(crop.offer.name, member),
    swapped: crop.change_for(member),
  })
}

// What they gave away or lost is listed too, but not a substitute that only went to others.
fn is_listed(harvest: Harvest, crop: Crop, member: Str) -> Bool {
  crop.offer.per_box > 0 or crop.in_box(member) > 0 or harvest.in_box(crop.offer.name, member) != 0
}

// Whether all that's in the box is listed once, with its terms and how many there are.
pub spec fn are_contents_of(portions: [Portion], harvest: Harvest, member: Str) -> Bool {
  are_right = every i, portion in portions {
    harvest.crop(portion.item.name) is some(crop)
      and portion.item == crop.offer.item()
      and portion.count == real_box(harvest, portion.item.name, member)
      and portion.swapped == (crop.changes.get(member) else 0)
      and every j in 0..i { portions[j].item.name != portion.item.name }
  }

  are_right and every name: Text {
    if harvest.crop(name) is not none and real_box(harvest, name, member) != 0 {
      any portion in portions { portion.item.name == name }
    }
  }
}

// These are in the order that they were recorded.
pub fn shortages_for(harvest: Harvest, member: Str) -> List<Shortage> {
  claim are_shortages_of(result, harvest, member)

  harvest.shortfalls.filter(shortfall => shortfall.losses.has(member)).map(shortfall => Shortage {
    vegetable: shortfall.vegetable,
    lost: shortfall.lost_by(member),
    substitute: shortfall.substitute,
    received: shortfall.received_by(member),
  })
}

// Whether there's one for each shortfall that changed this box, and for no other.
pub spec fn are_shortages_of(shortages: [Shortage], harvest: Harvest, member: Str) -> Bool {
  own = harvest.shortfalls.filter(shortfall => shortfall.losses.has(member))
  shortages.size == own.size and every i, shortage in shortages {
    own[i].losses.get(member) is some(loss)
      and (shortage.vegetable, shortage.lost) == (own[i].vegetable, loss.lost)
      and (shortage.substitute, shortage.received) == (own[i].substitute, loss.received)
  }
}
